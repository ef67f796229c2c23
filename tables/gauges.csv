gauge,number,size
SWG,7/0,0.500 in
SWG,6/0,0.464 in
SWG,5/0,0.432 in
SWG,4/0,0.400 in
SWG,3/0,0.372 in
SWG,2/0,0.348 in
SWG,0,0.324 in
SWG,1,0.300 in
SWG,2,0.276 in
SWG,3,0.252 in
SWG,4,0.232 in
SWG,5,0.212 in
SWG,6,0.192 in
SWG,7,0.176 in
SWG,8,0.160 in
SWG,9,0.144 in
SWG,10,0.128 in
SWG,11,0.116 in
SWG,12,0.104 in
SWG,13,0.092 in
SWG,14,0.080 in
SWG,15,0.072 in
SWG,16,0.064 in
SWG,17,0.056 in
SWG,18,0.048 in
SWG,19,0.040 in
SWG,20,0.036 in
SWG,21,0.032 in
SWG,22,0.028 in
SWG,23,0.024 in
SWG,24,0.022 in
SWG,25,0.020 in
SWG,26,0.018 in
SWG,27,0.0164 in
SWG,28,0.0148 in
SWG,29,0.0136 in
SWG,30,0.0124 in
SWG,31,0.0116 in
SWG,32,0.0108 in
SWG,33,0.0100 in
SWG,34,0.0092 in
SWG,35,0.0084 in
SWG,36,0.0076 in
SWG,37,0.0068 in
SWG,38,0.0060 in
SWG,39,0.0052 in
SWG,40,0.0048 in
SWG,41,0.0044 in
SWG,42,0.0040 in
SWG,43,0.0036 in
SWG,44,0.0032 in
SWG,45,0.0028 in
SWG,46,0.0024 in
SWG,47,0.0020 in
SWG,48,0.0016 in
SWG,49,0.0012 in
SWG,50,0.0010 in
AWG,4/0,0.4600 in
AWG,3/0,0.4096 in
AWG,2/0,0.3648 in
AWG,0,0.3249 in
AWG,1,0.2893 in
AWG,2,0.2576 in
AWG,3,0.2294 in
AWG,4,0.2043 in
AWG,5,0.1819 in
AWG,6,0.1620 in
AWG,7,0.1443 in
AWG,8,0.1285 in
AWG,9,0.1144 in
AWG,10,0.1019 in
AWG,11,0.0907 in
AWG,12,0.0808 in
AWG,13,0.0720 in
AWG,14,0.0641 in
AWG,15,0.0571 in
AWG,16,0.0508 in
AWG,17,0.0453 in
AWG,18,0.0403 in
AWG,19,0.0359 in
AWG,20,0.0320 in
AWG,21,0.0285 in
AWG,22,0.0253 in
AWG,23,0.0226 in
AWG,24,0.0201 in
AWG,25,0.0179 in
AWG,26,0.0159 in
AWG,27,0.0142 in
AWG,28,0.0126 in
AWG,29,0.0113 in
AWG,30,0.0100 in
AWG,31,0.0089 in
AWG,32,0.0080 in
AWG,33,0.0071 in
AWG,34,0.0063 in
AWG,35,0.0056 in
AWG,36,0.0050 in
AWG,37,0.0045 in
AWG,38,0.0040 in
AWG,39,0.0035 in
AWG,40,0.0031 in
BWG,4/0,0.454 in
BWG,3/0,0.425 in
BWG,2/0,0.380 in
BWG,0,0.340 in
BWG,1,0.300 in
BWG,2,0.284 in
BWG,3,0.259 in
BWG,4,0.238 in
BWG,5,0.220 in
BWG,6,0.203 in
BWG,7,0.180 in
BWG,8,0.165 in
BWG,9,0.148 in
BWG,10,0.134 in
BWG,11,0.120 in
BWG,12,0.109 in
BWG,13,0.095 in
BWG,14,0.083 in
BWG,15,0.072 in
BWG,16,0.065 in
BWG,17,0.058 in
BWG,18,0.049 in
BWG,19,0.042 in
BWG,20,0.035 in
BWG,21,0.032 in
BWG,22,0.028 in
BWG,23,0.025 in
BWG,24,0.022 in
BWG,25,0.020 in
BWG,26,0.018 in
BWG,27,0.016 in
BWG,28,0.014 in
BWG,29,0.013 in
BWG,30,0.012 in
BWG,31,0.010 in
BWG,32,0.009 in
BWG,33,0.008 in
BWG,34,0.007 in
BWG,35,0.005 in
BWG,36,0.004 in
MSG,3,0.2391 in
MSG,4,0.2242 in
MSG,5,0.2092 in
MSG,6,0.1943 in
MSG,7,0.1793 in
MSG,8,0.1644 in
MSG,9,0.1495 in
MSG,10,0.1345 in
MSG,11,0.1196 in
MSG,12,0.1046 in
MSG,13,0.0897 in
MSG,14,0.0747 in
MSG,15,0.0673 in
MSG,16,0.0598 in
MSG,17,0.0538 in
MSG,18,0.0478 in
MSG,19,0.0418 in
MSG,20,0.0359 in
MSG,21,0.0329 in
MSG,22,0.0299 in
MSG,23,0.0269 in
MSG,24,0.0239 in
MSG,25,0.0209 in
MSG,26,0.0179 in
MSG,27,0.0164 in
MSG,28,0.0149 in
MSG,29,0.0135 in
MSG,30,0.0120 in
twist drill,Z,0.413 in
twist drill,Y,0.404 in
twist drill,X,0.397 in
twist drill,W,0.386 in
twist drill,V,0.377 in
twist drill,U,0.368 in
twist drill,T,0.358 in
twist drill,S,0.348 in
twist drill,R,0.339 in
twist drill,Q,0.332 in
twist drill,P,0.323 in
twist drill,O,0.316 in
twist drill,N,0.302 in
twist drill,M,0.295 in
twist drill,L,0.290 in
twist drill,K,0.281 in
twist drill,J,0.277 in
twist drill,I,0.272 in
twist drill,H,0.266 in
twist drill,G,0.261 in
twist drill,F,0.257 in
twist drill,E,0.250 in
twist drill,D,0.246 in
twist drill,C,0.242 in
twist drill,B,0.238 in
twist drill,A,0.234 in
twist drill,1,0.228 in
twist drill,2,0.221 in
twist drill,3,0.213 in
twist drill,4,0.209 in
twist drill,5,0.2055 in
twist drill,6,0.204 in
twist drill,7,0.201 in
twist drill,8,0.199 in
twist drill,9,0.196 in
twist drill,10,0.1935 in
twist drill,11,0.191 in
twist drill,12,0.189 in
twist drill,13,0.185 in
twist drill,14,0.182 in
twist drill,15,0.180 in
twist drill,16,0.177 in
twist drill,17,0.173 in
twist drill,18,0.1695 in
twist drill,19,0.166 in
twist drill,20,0.161 in
twist drill,21,0.159 in
twist drill,22,0.157 in
twist drill,23,0.154 in
twist drill,24,0.152 in
twist drill,25,0.1495 in
twist drill,26,0.147 in
twist drill,27,0.144 in
twist drill,28,0.1405 in
twist drill,29,0.136 in
twist drill,30,0.1285 in
twist drill,31,0.120 in
twist drill,32,0.116 in
twist drill,33,0.113 in
twist drill,34,0.111 in
twist drill,35,0.110 in
twist drill,36,0.1065 in
twist drill,37,0.104 in
twist drill,38,0.1015 in
twist drill,39,0.0995 in
twist drill,40,0.098 in
twist drill,41,0.096 in
twist drill,42,0.0935 in
twist drill,43,0.089 in
twist drill,44,0.086 in
twist drill,45,0.082 in
twist drill,46,0.081 in
twist drill,47,0.0785 in
twist drill,48,0.076 in
twist drill,49,0.073 in
twist drill,50,0.070 in
twist drill,51,0.067 in
twist drill,52,0.0635 in
twist drill,53,0.0595 in
twist drill,54,0.055 in
twist drill,55,0.052 in
twist drill,56,0.0465 in
twist drill,57,0.043 in
twist drill,58,0.042 in
twist drill,59,0.041 in
twist drill,60,0.040 in
twist drill,61,0.039 in
twist drill,62,0.038 in
twist drill,63,0.037 in
twist drill,64,0.036 in
twist drill,65,0.035 in
twist drill,66,0.033 in
twist drill,67,0.032 in
twist drill,68,0.031 in
twist drill,69,0.0292 in
twist drill,70,0.028 in
twist drill,71,0.026 in
twist drill,72,0.025 in
twist drill,73,0.024 in
twist drill,74,0.0225 in
twist drill,75,0.021 in
twist drill,76,0.020 in
twist drill,77,0.018 in
twist drill,78,0.016 in
twist drill,79,0.0145 in
twist drill,80,0.0135 in
