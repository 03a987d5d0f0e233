name,x,y,potassium
R1-01,-2.6,-4.0,166
R1-02,19.7,-1.0,172
R1-03,52.2,3.0,177
R1-04,72.4,-2.2,179
R1-05,92.7,-3.9,184
R1-06,123.3,3.1,185
R1-07,147.0,-3.1,168
R1-08,170.3,3.5,169
R1-09,195.8,-4.1,150
R1-10,216.1,-3.2,140
R1-11,239.7,-4.1,140
R2-01,5.5,22.0,159
R2-02,33.1,24.7,163
R2-03,53.1,23.1,154
R2-04,78.0,23.3,168
R2-05,104.1,19.4,179
R2-06,120.5,25.3,173
R2-07,148.7,22.4,174
R2-08,178.0,21.0,159
R2-09,198.3,21.8,155
R2-10,219.6,26.5,140
R2-11,249.0,20.0,135
R3-01,5.6,45.3,165
R3-02,31.4,46.3,147
R3-03,54.8,47.6,141
R3-04,86.0,52.5,126
R3-05,108.3,52.6,142
R3-06,134.7,50.8,160
R3-07,153.1,52.4,158
R3-11,248.3,43.1,140
R4-01,10.4,68.7,172
R4-02,36.9,68.0,158
R4-03,67.8,71.2,134
R4-04,82.6,68.7,118
R4-05,112.8,68.5,124
R4-06,132.5,77.0,129
R4-07,155.2,72.3,151
R4-11,252.5,75.9,157
R5-01,23.3,96.0,180
R5-02,41.4,93.1,177
R5-03,65.3,99.7,174
R5-04,96.3,96.7,145
R5-05,120.9,95.0,130
R5-06,142.9,98.4,128
R5-07,163.9,91.9,146
R5-11,263.1,96.3,174
R6-03,77.6,115.7,189
R6-04,98.7,115.4,167
R6-05,125.0,116.3,159
R6-06,140.6,116.7,146
R6-07,170.4,120.7,149
R6-11,268.1,122.8,159
R7-03,79.7,142.3,189
R7-04,101.7,144.3,176
R7-05,121.3,139.3,170
R7-06,153.6,145.1,162
R7-07,170.4,142.6,160
R7-08,193.1,147.4,153
R7-09,225.3,139.9,155
R7-10,248.9,142.1,162
R7-11,267.3,143.9,170
