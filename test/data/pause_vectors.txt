# A snapshot in hex. Each line after it has a key, the version in which each of its owners got it, and its home in the last version.
424b545302798d016e00254a6f082d527710355a7f183d62870120456a03284d720b30557a13385d82011b40658a0123486d062b50750e33587d163b6085011e436801264b70092e537811365b8001193e63880121466b04294e730c31567b14395e83011c41668b0124496e072c51760f34597e173c6186011f446902274c71026e35860108d191d0bbd0bad0b0000b0a121a2f373f545c7981018c01452b026d302b026d312b026d322b026d332b026d342b026d352b026d362b026d372b026d382b026d392b036d31302b036d31312d046e3130302d046e3133372d036e33342d036e37312d046e3130382d026e3570036e313370036e323170036d313070036e323970026d3670026d3270036e343270036e353070036e353870026d3970036e363670026d3570026d3170036e373970036e383770036e393570026d3870046e31303370026d3470026d3070046e31313670046e31323470036d313170046e31333270026d372b036f616b72036e313072026d3672026d3972036e383772046e3131367208d191d0bbd0bad0b072036e323972036e353872036e383472026d3072026d3772036e323672036e353572036e373972026d3472046e31333272036d313072036e353072026d3172046e31303372046e31323972036e323172036e343772026d352d036f616b2680fd6f
user:0 121:n5 139:m11 162:n132 163:m7 164:m3 165:oak 190:n79 home:m11
user:1 121:n71 124:m2 130:m8 156:n103 157:n124 161:m7 164:m3 166:n10 168:m9 home:m8
user:2 121:n79 153:n132 163:m7 164:m3 166:n10 home:n10
user:3 121:n95 155:m3 home:n95
user:4 121:n124 129:m7 164:m3 165:oak 170:n116 171:ёлка 176:m7 home:n63
user:5 121:n29 143:m4 158:n124 161:m11 162:m7 164:m3 165:oak 172:n29 home:n29
user:6 121:n87 154:n124 161:m11 162:m7 164:m3 165:oak 169:n87 home:n87
user:7 121:n100 134:n95 155:m0 159:n132 163:m3 165:oak 166:n10 167:m6 173:n58 home:n121
user:8 121:n87 154:n116 160:n124 161:m11 162:m3 169:n87 home:n87
user:9 121:n42 129:m7 133:m11 162:m3 172:n29 home:m11
user:10 121:n103 128:m6 144:n124 161:m11 162:m3 167:m6 home:m6
user:11 121:n95 155:m8 156:m3 166:n10 169:n87 177:n26 186:n129 home:n95
user:12 121:n21 129:m7 164:m3 165:oak 166:n10 167:m6 168:m9 176:m7 home:m7
user:13 121:n50 127:m5 151:m1 152:n79 153:m11 162:m7 164:m3 165:oak 166:n10 172:n29 189:m5 home:m5
user:14 121:n13 140:m0 159:n124 161:m7 164:m3 165:oak 166:n10 171:ёлка 172:n29 175:m0 home:n13
user:15 121:n116 129:m7 164:m3 165:oak 168:m9 170:n116 176:m7 home:m7
user:16 121:n58 130:m8 156:n116 160:m3 165:oak 166:n10 168:m9 170:n116 172:n29 home:m8
user:17 121:n132 132:m10 142:m8 156:n116 160:m3 170:n116 182:m10 home:m10
user:18 121:n13 123:m1 152:n124 161:m7 164:m3 166:n10 172:n29 179:n79 184:m1 home:n92
user:19 121:n87 154:n116 160:n124 161:m11 162:m7 164:m3 165:oak 167:m6 169:n87 home:n87
user:20 121:n50 147:n95 155:m0 159:n124 161:m3 165:oak 166:n10 183:n50 186:n129 home:n129
user:21 121:n5 124:m2 145:n66 150:m0 159:n124 161:m7 164:m3 165:oak 169:n87 173:n58 175:m0 home:m2
user:22 121:n108 128:m6 130:m8 156:m0 159:m11 162:m3 166:n10 170:n116 175:m0 home:m8
user:23 121:n5 139:n103 157:m3 165:oak 190:n129 home:n92
user:24 121:n132 163:m3 167:m6 171:ёлка home:ёлка
user:25 121:n5 139:n66 150:n95 155:m11 162:n132 163:m7 164:m3 165:oak 188:n47 home:n47
user:26 121:n58 123:m1 124:m2 145:m8 156:n124 161:m3 175:m0 184:m1 188:n47 home:m2
user:27 121:n34 136:m11 162:m3 168:m9 169:n87 home:m11
user:28 121:n58 128:m6 144:n58 148:m1 152:n124 161:m3 165:oak 166:n10 167:m6 home:m6
user:29 121:n58 148:n87 154:n132 163:m7 164:m3 167:m6 168:m9 169:n87 171:ёлка 173:n58 home:n58
user:30 121:n100 125:m3 186:n129 home:n129
user:31 121:n137 135:m9 149:m5 151:m1 152:m8 156:n132 163:m7 164:m3 166:n10 168:m9 174:n84 home:n84
user:32 121:n34 127:m5 151:n124 161:n132 163:m7 164:m3 165:oak 166:n10 189:m5 home:m5
user:33 121:n71 137:n95 155:m0 159:m3 175:m0 home:n121
user:34 121:n108 138:m2 145:n87 154:n132 163:m7 164:m3 165:oak 169:n87 home:m2
user:35 121:n34 136:n21 141:n50 147:n124 161:n132 163:m3 165:oak 167:m6 171:ёлка 174:n84 183:n50 187:n21 home:n21
user:36 121:n116 133:m11 162:m7 164:m3 166:n10 176:m7 186:n129 home:m11
user:37 121:n21 141:m2 145:n42 146:n124 161:n132 163:m3 166:n10 187:n21 home:n21
user:38 121:n95 128:m6 144:n95 155:n116 160:m11 162:n132 163:m3 166:n10 167:m6 home:m6
user:39 121:n50 131:m9 149:n66 150:m0 159:m3 167:m6 168:m9 home:m9
user:40 121:n108 138:m1 152:n87 154:m8 156:m0 159:m7 164:m3 169:n87 184:m1 home:m1
user:41 121:n100 134:m4 158:m11 162:m7 164:m3 165:oak 180:m4 home:m4
user:42 121:n95 155:n124 161:m11 162:n132 163:m3 165:oak 166:n10 169:n87 171:ёлка home:ёлка
user:43 121:n66 150:n124 161:m7 164:m3 166:n10 167:m6 home:n66
user:44 121:n103 157:m0 159:m3 167:m6 171:ёлка 175:m0 184:m1 185:n103 home:n103
user:45 121:n87 130:m8 156:n116 160:m11 162:n132 163:m3 165:oak 169:n87 home:m8
user:46 121:n137 135:n95 155:m8 156:m0 159:n124 161:n132 163:m7 164:m3 165:oak 190:m0 home:n95
user:47 121:n50 122:m0 124:m2 145:m0 159:n132 163:m7 164:m3 165:oak 169:n87 170:n116 175:m0 home:m2
user:48 121:n34 136:n87 154:m3 169:n87 171:ёлка home:ёлка
user:49 121:n103 157:n124 161:n132 163:m3 166:n10 171:ёлка 173:n58 177:n26 185:n103 home:n103
user:50 121:n116 129:m7 164:m3 165:oak 166:n10 home:n10
user:51 121:n132 130:m8 131:m9 133:m11 162:n132 163:m7 164:m3 165:oak 166:n10 167:m6 174:n84 176:m7 181:n132 home:m11
user:52 121:n95 122:m0 123:m1 126:m4 158:m0 159:n116 160:m11 162:m7 164:m3 166:n10 179:n79 180:m4 home:m4
user:53 121:n5 139:n21 141:m3 165:oak 190:n21 home:n21
user:54 121:n116 160:n132 163:m7 164:m3 165:oak 166:n10 168:m9 169:n87 170:n116 home:n92
user:55 121:n34 122:m0 159:m11 162:m7 164:m3 165:oak 166:n10 167:m6 168:m9 172:n29 175:m0 home:n18
user:56 121:n132 123:m1 152:n132 163:m3 168:m9 171:ёлка 178:n55 184:m1 home:m1
user:57 121:n5 125:m3 home:m3
user:58 121:n71 137:m1 152:n95 155:m3 166:n10 174:n84 home:n84
user:59 121:n116 160:m3 165:oak 170:n116 home:n116
