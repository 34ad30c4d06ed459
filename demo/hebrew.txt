000 _
0010 א
0011 ב
0100 ה
0101 ו
0110 י
0111 ל
1000 ש
1001 ת
10101 ח
10110 מ
10111 נ
11000 ע
11001 ר
110100 ,
110101 ד
110110 ז
110111 כ
111000 ם
111001 פ
111010 ק
1110110 -
1110111 ?
1111000 ג
1111001 ט
1111010 ך
1111011 ס
1111100 צ
11111010 ן
111110110 0
111110111 1
111111000 7
111111001 8
111111010 9
111111011 ף
111111100 ץ
1111111010 .
1111111011 2
1111111100 3
1111111101 4
1111111110 5
1111111111 6
10100 switch
