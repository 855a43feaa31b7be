x1,x2,y
-1.46,1.39,-1.20
1.06,-0.98,-0.03
-0.02,-0.20,-0.02
0.61,1.15,0.58
-1.62,-1.89,1.84
1.34,-0.27,0.76
1.05,-1.99,-1.40
-0.22,0.89,-0.23
-1.08,1.78,-0.78
1.61,-1.88,-1.81
-1.90,0.17,-1.09
1.76,-0.48,0.46
-1.13,-0.31,-0.69
-1.88,-1.11,0.63
-0.25,-0.02,-0.24
-1.07,-1.08,0.16
-1.12,-0.16,-0.80
-0.84,-1.91,1.06
1.35,0.23,1.10
0.57,-1.26,-0.19
1.97,1.44,1.54
-1.52,-0.67,-0.28
0.89,0.84,0.89
1.75,-0.31,0.67
1.32,0.68,1.20
-0.79,0.35,-0.80
1.53,1.38,1.24
0.02,0.36,0.02
-1.86,-1.03,0.46
1.19,-0.34,0.67
-1.31,0.20,-1.07
0.81,0.70,0.84
-0.50,-0.24,-0.41
0.03,1.11,0.03
0.08,-0.43,0.06
-0.04,-1.88,0.05
-1.83,0.81,-1.41
1.93,0.37,1.23
-0.43,-1.32,0.18
0.01,1.93,0.01
1.08,0.16,0.96
1.44,-1.07,-0.30
0.06,1.81,0.04
0.31,-0.16,0.28
-0.92,0.19,-0.87
1.83,-1.98,-2.19
1.13,1.28,0.99
1.54,0.96,1.31
1.24,0.07,0.99
0.25,-0.30,0.20
-1.78,1.48,-1.40
0.28,-1.20,-0.07
0.02,-0.06,0.02
-0.57,-0.62,-0.27
0.15,0.49,0.17
0.45,-0.17,0.39
-1.89,-1.08,0.57
-1.29,0.34,-1.12
1.44,1.19,1.23
1.19,1.27,1.03
-0.98,1.37,-0.84
0.69,-1.67,-0.64
-1.93,-1.94,2.22
1.02,-1.00,-0.05
