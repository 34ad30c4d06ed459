000 _
001 e
0100 a
0101 i
0110 n
0111 o
1000 r
1001 t
10100 d
10101 h
10110 l
10111 s
11000 w
110010 c
110011 f
110100 g
110101 k
110110 m
110111 p
111000 u
111001 y
1110100 ,
1110101 ?
1110110 I
1111000 T
1111001 b
1111010 v
11110110 W
111101110 C
111101111 D
111110000 H
111110001 M
111110010 O
111110011 S
111110100 j
111110101 q
1111101100 6
1111101101 9
1111101110 E
1111101111 G
1111110000 N
1111110001 P
1111110010 R
1111110011 Z
1111110100 x
11111101010 -
11111101011 .
11111101100 0
11111101101 1
11111101110 2
11111101111 3
11111110000 4
11111110001 5
11111110010 7
11111110011 8
11111110100 A
11111110101 B
11111110110 F
11111110111 J
11111111000 K
11111111001 L
11111111010 Q
11111111011 U
11111111100 V
11111111101 X
11111111110 Y
11111111111 z
1110111 switch
