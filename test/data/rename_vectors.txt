# A snapshot in hex. Each line after it has a key, the version in which each of its owners got it, and its home in the last version.
424b545303030801020361736800026e310601050b6e026e3508d191d0bbd0bad0b06e026e31026e322b026e3170026e336e026e34026e357208d191d0bbd0bad0b02d026e322b026e346e026e34036f616b6e026e3303656c6d6e03617368026e30efa533e0
user:0 3:n1 5:n2 6:n1 home:n1
user:1 3:n1 5:n2 6:n1 home:n1
user:2 3:ash 14:n0 home:n0
user:3 3:n1 5:n2 10:n1 11:n4 12:oak home:oak
user:4 3:n4 8:n5 home:n5
user:5 3:n3 6:n1 9:ёлка home:ёлка
user:6 3:n4 8:n5 home:n5
user:7 3:n7 home:n7
user:8 3:n6 6:n1 home:n1
user:9 3:n7 6:n1 home:n1
user:10 3:n3 7:n1 9:ёлка home:elm
user:11 3:ash 6:n1 home:n1
user:12 3:ash 14:n0 home:n0
user:13 3:n4 8:n5 home:n5
user:14 3:n4 8:n5 home:n5
user:15 3:n3 7:n1 home:elm
user:16 3:n1 5:n2 10:n1 11:n4 12:oak home:oak
user:17 3:n7 home:n7
user:18 3:n4 8:n5 home:n5
user:19 3:n4 8:n5 home:n5
user:20 3:n1 5:n2 10:n1 11:n4 12:oak home:oak
user:21 3:ash 14:n0 home:n0
user:22 3:n4 8:n5 home:n5
user:23 3:n3 7:n2 9:ёлка home:ёлка
user:24 3:n4 8:n5 home:n5
user:25 3:n4 8:n5 home:n5
user:26 3:n1 5:n2 10:ash 11:n4 12:oak home:oak
user:27 3:n1 5:n2 10:ash 11:n4 12:oak home:oak
user:28 3:ash 14:n0 home:n0
user:29 3:ash 9:ёлка home:ёлка
user:30 3:n7 home:n7
user:31 3:n4 8:n5 home:n5
user:32 3:n7 9:ёлка home:ёлка
user:33 3:n3 7:n1 home:elm
user:34 3:n1 5:n2 10:ёлка 11:n4 12:oak home:oak
user:35 3:n7 home:n7
user:36 3:n4 6:n1 home:n1
user:37 3:n6 home:n6
user:38 3:n6 home:n6
user:39 3:n6 home:n6
