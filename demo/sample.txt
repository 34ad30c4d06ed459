שלום, מה שלומך היום?
אני מגיע בעוד עשר דקות
הפגישה נדחתה למחר בבוקר
תשלח לי את הקובץ ב-email בבקשה
אנחנו נפגשים ב-Zoom בשעה 10
תודה רבה על העזרה, זה עובד
הרכבת מאחרת, אני אגיע אחרי 9
אפשר להזיז את ה-meeting ליום שני?
שכחתי את המפתחות בבית
מה הסיסמה של ה-wifi במשרד?
אני בדרך הביתה, צריך משהו מהחנות?
תקנה חלב, לחם וביצים
יום הולדת שמח, מזל טוב
ה-server נפל שוב, מישהו בודק את זה?
הגרסה החדשה עלתה ל-production
אני לא יכול לדבר עכשיו, אתקשר אחר כך
איפה אתם יושבים?
נתראה בערב אצל אמא
הילדים כבר ישנים
בוקר טוב לכולם
לילה טוב וחלומות נעימים
שבת שלום לכל המשפחה
יש לי שאלה על ה-report של אתמול
הטיסה נוחתת בשעה 18 בערב
מתי אתה חוזר מהעבודה?
אני חושב שזה רעיון מצוין
לא קיבלתי את ההודעה שלך
תוכלי לבדוק את ה-link ששלחתי?
הכל בסדר, אל תדאגו
מחר יהיה גשם, קחו מטריה
הזמנתי שולחן לארבעה אנשים
החבילה הגיעה לדואר
צריך לסיים את העבודה עד יום חמישי
דיברתי עם David על התוכנית החדשה
המחשב שלי לא עובד מאז ה-update
אנחנו מחכים לך ליד הכניסה
כמה זה עולה ומתי אפשר לאסוף?
אני אשלח לך את הכתובת מחר
יש פקק גדול בכביש, נאחר קצת
השיעור מתחיל בעוד חצי שעה
מי רוצה לבוא איתנו לים ביום שישי?
ראית את הסרט החדש? ממש יפה
סליחה על האיחור, אני כבר מגיעה
תזכיר לי להתקשר לרופא בבוקר
הארוחה מוכנה, בואו לאכול
אין בעיה, נדבר על זה בשבוע הבא
קניתי כרטיסים להופעה של יום רביעי
הספר שביקשת נמצא על השולחן
Hello, how are you today?
I will be there in ten minutes
The meeting was moved to tomorrow morning
Please send me the file when you can
Thanks for the help, it works now
The train is late, see you after 9
Can we move the call to Monday?
I left my keys at home
What is the password for the office?
On my way home, do we need anything?
Happy birthday and מזל טוב to you
The server is down again, who is on it?
The new version is ready for review
I cannot talk now, will call you later
Where are you sitting?
See you tonight at the station
Good morning everyone
Have a good weekend and שבת שלום
I have a question about the last report
Our flight lands at 6 in the evening
When do you get back from work?
I think that is a very good idea
I did not get your message
Could you check the link that I sent?
Everything is fine, do not worry
It will rain tomorrow, take a coat
I booked a table for four people
The package is at the post office
We need to finish this work by Thursday
I spoke with נועה about the new plan
My phone has not worked since the update
We are waiting for you near the entrance
How much is it and when can I pick it up?
I will send you the address tomorrow
There is a big jam on the road to חיפה
The lesson starts in half an hour
Who wants to come with us to the beach?
Sorry for the delay, just a quick note
Remind me to call the doctor in the morning
Dinner is ready, come and eat
No problem, we can talk about it next week
The book that you asked for is on the desk
