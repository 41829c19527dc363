# A made-up spectrum. Its true peaks are:
#   shape       center  width  height    area
#   Lorentzian    1180     18      55  1555.1
#   Gaussian      1440     46      62  3035.9
#   Gaussian      1492     40     100  4257.9
#   Lorentzian    1541     30      48  2261.9
#   Gaussian      1760     36      25   958.0
#   Gaussian      1766     36      20   766.4
# The last two are too close to tell apart. The baseline is 12 + 0.008 * (x - 1500), the
# noise has a standard deviation of 0.8, and a spike adds 90 to the one point at 1900.
1000.0 7.97
1000.5 8.59
1001.0 8.00
1001.5 7.94
1002.0 7.45
1002.5 8.03
1003.0 9.09
1003.5 8.55
1004.0 9.04
1004.5 8.42
1005.0 8.54
1005.5 8.38
1006.0 6.90
1006.5 8.92
1007.0 8.65
1007.5 8.65
1008.0 6.90
1008.5 6.86
1009.0 7.55
1009.5 7.89
1010.0 8.52
1010.5 8.24
1011.0 8.70
1011.5 7.77
1012.0 8.54
1012.5 8.61
1013.0 7.77
1013.5 9.68
1014.0 8.76
1014.5 9.27
1015.0 7.83
1015.5 7.74
1016.0 8.06
1016.5 8.25
1017.0 8.85
1017.5 8.55
1018.0 7.99
1018.5 7.59
1019.0 7.95
1019.5 9.34
1020.0 7.73
1020.5 8.57
1021.0 8.72
1021.5 7.20
1022.0 8.43
1022.5 9.44
1023.0 6.79
1023.5 8.15
1024.0 8.33
1024.5 7.77
1025.0 8.82
1025.5 8.38
1026.0 7.26
1026.5 9.10
1027.0 8.98
1027.5 9.21
1028.0 9.61
1028.5 8.75
1029.0 8.56
1029.5 7.43
1030.0 8.97
1030.5 7.99
1031.0 8.13
1031.5 7.48
1032.0 7.73
1032.5 8.08
1033.0 9.54
1033.5 6.89
1034.0 7.36
1034.5 8.72
1035.0 9.69
1035.5 9.00
1036.0 7.02
1036.5 6.54
1037.0 8.84
1037.5 7.97
1038.0 7.67
1038.5 9.35
1039.0 9.46
1039.5 8.71
1040.0 8.79
1040.5 8.94
1041.0 9.88
1041.5 9.10
1042.0 9.03
1042.5 9.06
1043.0 7.37
1043.5 9.66
1044.0 9.40
1044.5 9.07
1045.0 7.07
1045.5 8.15
1046.0 9.33
1046.5 7.22
1047.0 8.52
1047.5 9.49
1048.0 7.63
1048.5 9.98
1049.0 9.14
1049.5 8.58
1050.0 8.97
1050.5 9.23
1051.0 8.82
1051.5 9.64
1052.0 8.20
1052.5 8.41
1053.0 9.58
1053.5 8.77
1054.0 8.05
1054.5 9.52
1055.0 9.94
1055.5 8.42
1056.0 7.68
1056.5 8.68
1057.0 8.68
1057.5 8.56
1058.0 9.93
1058.5 7.99
1059.0 9.83
1059.5 7.81
1060.0 8.20
1060.5 9.35
1061.0 9.75
1061.5 9.54
1062.0 9.14
1062.5 8.98
1063.0 9.00
1063.5 9.34
1064.0 8.75
1064.5 9.12
1065.0 9.36
1065.5 8.91
1066.0 9.53
1066.5 9.38
1067.0 10.54
1067.5 9.20
1068.0 8.60
1068.5 8.65
1069.0 8.95
1069.5 9.71
1070.0 8.71
1070.5 9.29
1071.0 10.46
1071.5 6.95
1072.0 8.11
1072.5 9.21
1073.0 9.34
1073.5 9.22
1074.0 8.69
1074.5 9.57
1075.0 9.28
1075.5 8.64
1076.0 11.01
1076.5 9.36
1077.0 8.64
1077.5 9.01
1078.0 8.92
1078.5 9.06
1079.0 6.93
1079.5 8.73
1080.0 9.94
1080.5 8.21
1081.0 9.10
1081.5 9.92
1082.0 9.85
1082.5 10.37
1083.0 7.82
1083.5 8.91
1084.0 8.93
1084.5 9.71
1085.0 10.09
1085.5 7.08
1086.0 10.11
1086.5 8.09
1087.0 9.81
1087.5 8.07
1088.0 9.42
1088.5 10.24
1089.0 9.18
1089.5 9.46
1090.0 9.96
1090.5 9.44
1091.0 9.27
1091.5 10.57
1092.0 10.20
1092.5 9.13
1093.0 11.58
1093.5 8.47
1094.0 10.13
1094.5 9.20
1095.0 9.53
1095.5 10.00
1096.0 9.62
1096.5 9.97
1097.0 8.25
1097.5 8.27
1098.0 9.99
1098.5 8.74
1099.0 8.70
1099.5 8.35
1100.0 10.56
1100.5 10.15
1101.0 10.75
1101.5 8.83
1102.0 9.60
1102.5 8.70
1103.0 10.23
1103.5 10.91
1104.0 8.94
1104.5 10.91
1105.0 10.47
1105.5 9.55
1106.0 8.13
1106.5 10.85
1107.0 9.66
1107.5 9.27
1108.0 10.09
1108.5 10.11
1109.0 11.00
1109.5 9.00
1110.0 10.74
1110.5 11.04
1111.0 11.03
1111.5 9.74
1112.0 9.31
1112.5 10.73
1113.0 10.03
1113.5 10.06
1114.0 11.11
1114.5 9.78
1115.0 8.18
1115.5 9.72
1116.0 8.57
1116.5 10.73
1117.0 10.35
1117.5 9.63
1118.0 10.13
1118.5 10.83
1119.0 10.25
1119.5 11.27
1120.0 10.18
1120.5 11.09
1121.0 11.47
1121.5 11.59
1122.0 9.79
1122.5 11.06
1123.0 8.88
1123.5 9.54
1124.0 8.87
1124.5 11.32
1125.0 9.51
1125.5 10.52
1126.0 10.40
1126.5 10.57
1127.0 10.15
1127.5 10.84
1128.0 12.12
1128.5 10.76
1129.0 11.18
1129.5 11.59
1130.0 10.67
1130.5 9.86
1131.0 10.46
1131.5 11.81
1132.0 9.67
1132.5 10.55
1133.0 11.88
1133.5 11.75
1134.0 11.17
1134.5 11.86
1135.0 11.39
1135.5 10.37
1136.0 10.11
1136.5 10.90
1137.0 12.21
1137.5 11.07
1138.0 10.86
1138.5 11.03
1139.0 10.48
1139.5 11.68
1140.0 10.89
1140.5 12.20
1141.0 10.09
1141.5 12.31
1142.0 11.61
1142.5 10.65
1143.0 12.86
1143.5 12.15
1144.0 10.67
1144.5 11.85
1145.0 12.87
1145.5 12.37
1146.0 13.46
1146.5 13.54
1147.0 13.59
1147.5 13.43
1148.0 14.35
1148.5 13.94
1149.0 13.90
1149.5 12.00
1150.0 14.53
1150.5 15.01
1151.0 13.87
1151.5 13.89
1152.0 15.99
1152.5 13.21
1153.0 15.17
1153.5 16.93
1154.0 14.45
1154.5 15.95
1155.0 17.13
1155.5 15.76
1156.0 16.55
1156.5 17.08
1157.0 15.91
1157.5 16.85
1158.0 17.46
1158.5 18.20
1159.0 17.85
1159.5 18.08
1160.0 17.80
1160.5 18.73
1161.0 20.16
1161.5 19.97
1162.0 19.69
1162.5 20.21
1163.0 23.55
1163.5 22.91
1164.0 23.12
1164.5 21.19
1165.0 24.45
1165.5 25.08
1166.0 26.83
1166.5 26.67
1167.0 27.18
1167.5 28.61
1168.0 27.67
1168.5 31.14
1169.0 31.74
1169.5 32.17
1170.0 35.11
1170.5 36.90
1171.0 35.82
1171.5 37.99
1172.0 40.41
1172.5 42.07
1173.0 43.41
1173.5 44.83
1174.0 49.25
1174.5 50.35
1175.0 50.55
1175.5 52.41
1176.0 56.78
1176.5 58.06
1177.0 60.45
1177.5 61.21
1178.0 61.22
1178.5 63.23
1179.0 62.12
1179.5 63.75
1180.0 64.48
1180.5 64.78
1181.0 63.28
1181.5 62.95
1182.0 62.32
1182.5 60.91
1183.0 59.56
1183.5 57.49
1184.0 55.23
1184.5 54.19
1185.0 51.63
1185.5 48.95
1186.0 47.15
1186.5 45.72
1187.0 43.76
1187.5 42.17
1188.0 40.31
1188.5 38.81
1189.0 36.99
1189.5 34.61
1190.0 34.56
1190.5 33.75
1191.0 32.02
1191.5 30.36
1192.0 29.78
1192.5 27.63
1193.0 25.94
1193.5 26.61
1194.0 24.98
1194.5 25.53
1195.0 23.34
1195.5 21.42
1196.0 22.05
1196.5 23.54
1197.0 21.40
1197.5 20.08
1198.0 20.06
1198.5 20.62
1199.0 20.16
1199.5 19.49
1200.0 20.14
1200.5 19.15
1201.0 18.22
1201.5 18.38
1202.0 18.92
1202.5 18.08
1203.0 17.84
1203.5 15.89
1204.0 16.39
1204.5 16.85
1205.0 15.81
1205.5 16.69
1206.0 16.11
1206.5 16.16
1207.0 15.08
1207.5 17.11
1208.0 15.90
1208.5 14.58
1209.0 14.67
1209.5 16.53
1210.0 14.05
1210.5 14.89
1211.0 14.85
1211.5 13.95
1212.0 12.89
1212.5 13.87
1213.0 13.90
1213.5 14.41
1214.0 14.04
1214.5 13.34
1215.0 13.92
1215.5 13.58
1216.0 13.23
1216.5 13.03
1217.0 12.72
1217.5 13.39
1218.0 11.93
1218.5 12.20
1219.0 12.64
1219.5 11.40
1220.0 12.17
1220.5 10.85
1221.0 11.86
1221.5 12.80
1222.0 12.75
1222.5 12.20
1223.0 12.01
1223.5 11.02
1224.0 13.57
1224.5 12.48
1225.0 12.90
1225.5 11.28
1226.0 11.80
1226.5 10.45
1227.0 12.50
1227.5 12.58
1228.0 10.28
1228.5 11.73
1229.0 12.24
1229.5 10.30
1230.0 10.22
1230.5 10.80
1231.0 11.12
1231.5 10.47
1232.0 11.59
1232.5 11.74
1233.0 12.03
1233.5 12.06
1234.0 12.67
1234.5 12.38
1235.0 10.38
1235.5 11.00
1236.0 10.54
1236.5 10.51
1237.0 11.29
1237.5 11.34
1238.0 11.71
1238.5 10.03
1239.0 10.29
1239.5 11.25
1240.0 11.09
1240.5 10.99
1241.0 11.17
1241.5 10.60
1242.0 11.75
1242.5 11.46
1243.0 11.10
1243.5 10.62
1244.0 11.00
1244.5 8.95
1245.0 10.33
1245.5 11.14
1246.0 9.89
1246.5 11.25
1247.0 11.19
1247.5 9.96
1248.0 10.86
1248.5 10.80
1249.0 11.41
1249.5 11.52
1250.0 10.99
1250.5 10.33
1251.0 10.89
1251.5 10.95
1252.0 11.58
1252.5 11.22
1253.0 10.40
1253.5 9.89
1254.0 10.67
1254.5 10.37
1255.0 10.06
1255.5 10.85
1256.0 10.55
1256.5 11.02
1257.0 11.35
1257.5 10.60
1258.0 12.78
1258.5 10.66
1259.0 11.79
1259.5 11.01
1260.0 11.80
1260.5 9.00
1261.0 10.29
1261.5 11.09
1262.0 11.37
1262.5 12.75
1263.0 11.14
1263.5 11.90
1264.0 11.49
1264.5 11.63
1265.0 11.28
1265.5 10.74
1266.0 11.27
1266.5 10.00
1267.0 11.81
1267.5 10.05
1268.0 11.06
1268.5 12.55
1269.0 10.68
1269.5 10.87
1270.0 11.78
1270.5 10.87
1271.0 10.20
1271.5 11.05
1272.0 11.31
1272.5 11.41
1273.0 10.23
1273.5 12.25
1274.0 12.18
1274.5 10.86
1275.0 11.06
1275.5 10.50
1276.0 11.97
1276.5 10.28
1277.0 11.38
1277.5 10.46
1278.0 10.28
1278.5 11.41
1279.0 11.91
1279.5 10.83
1280.0 10.30
1280.5 11.49
1281.0 10.80
1281.5 11.09
1282.0 12.06
1282.5 11.75
1283.0 10.43
1283.5 12.67
1284.0 10.85
1284.5 11.47
1285.0 10.33
1285.5 10.81
1286.0 9.45
1286.5 12.28
1287.0 11.94
1287.5 9.88
1288.0 9.65
1288.5 9.56
1289.0 11.79
1289.5 10.49
1290.0 10.81
1290.5 10.61
1291.0 10.76
1291.5 9.99
1292.0 10.88
1292.5 9.71
1293.0 10.81
1293.5 11.11
1294.0 11.24
1294.5 10.69
1295.0 10.15
1295.5 11.00
1296.0 10.49
1296.5 12.13
1297.0 11.49
1297.5 10.79
1298.0 10.51
1298.5 10.32
1299.0 10.14
1299.5 10.61
1300.0 11.13
1300.5 11.31
1301.0 11.35
1301.5 12.58
1302.0 10.34
1302.5 10.91
1303.0 13.14
1303.5 9.42
1304.0 10.49
1304.5 11.05
1305.0 11.04
1305.5 11.25
1306.0 10.73
1306.5 11.22
1307.0 10.97
1307.5 11.55
1308.0 9.42
1308.5 10.23
1309.0 10.94
1309.5 10.12
1310.0 10.11
1310.5 11.45
1311.0 10.43
1311.5 11.46
1312.0 11.55
1312.5 11.20
1313.0 11.37
1313.5 10.88
1314.0 9.84
1314.5 10.95
1315.0 11.34
1315.5 10.55
1316.0 10.90
1316.5 11.58
1317.0 10.28
1317.5 11.50
1318.0 12.48
1318.5 10.55
1319.0 11.12
1319.5 10.88
1320.0 12.24
1320.5 11.26
1321.0 11.73
1321.5 10.46
1322.0 11.01
1322.5 11.02
1323.0 9.61
1323.5 12.18
1324.0 11.75
1324.5 9.64
1325.0 11.64
1325.5 10.94
1326.0 11.41
1326.5 11.35
1327.0 9.86
1327.5 10.89
1328.0 12.26
1328.5 10.61
1329.0 10.25
1329.5 9.99
1330.0 10.10
1330.5 11.35
1331.0 12.44
1331.5 11.43
1332.0 11.29
1332.5 12.88
1333.0 10.69
1333.5 10.57
1334.0 11.53
1334.5 11.55
1335.0 10.31
1335.5 10.19
1336.0 11.36
1336.5 11.33
1337.0 10.09
1337.5 10.98
1338.0 10.71
1338.5 11.51
1339.0 11.06
1339.5 11.09
1340.0 10.88
1340.5 12.01
1341.0 12.28
1341.5 10.88
1342.0 11.85
1342.5 10.57
1343.0 11.24
1343.5 11.79
1344.0 12.41
1344.5 10.89
1345.0 11.14
1345.5 11.36
1346.0 10.01
1346.5 11.23
1347.0 10.68
1347.5 11.52
1348.0 10.33
1348.5 9.65
1349.0 11.27
1349.5 11.45
1350.0 10.81
1350.5 11.97
1351.0 11.04
1351.5 10.78
1352.0 11.65
1352.5 10.02
1353.0 10.74
1353.5 11.27
1354.0 11.97
1354.5 11.16
1355.0 11.55
1355.5 10.78
1356.0 11.55
1356.5 12.65
1357.0 10.77
1357.5 13.22
1358.0 10.82
1358.5 11.35
1359.0 11.48
1359.5 12.17
1360.0 10.37
1360.5 9.68
1361.0 11.86
1361.5 12.02
1362.0 11.89
1362.5 13.50
1363.0 11.57
1363.5 11.61
1364.0 12.16
1364.5 11.72
1365.0 12.77
1365.5 10.45
1366.0 11.15
1366.5 8.71
1367.0 12.12
1367.5 11.19
1368.0 12.24
1368.5 13.23
1369.0 11.52
1369.5 11.33
1370.0 11.15
1370.5 10.90
1371.0 11.08
1371.5 12.11
1372.0 11.65
1372.5 11.69
1373.0 11.52
1373.5 12.41
1374.0 12.10
1374.5 11.61
1375.0 12.28
1375.5 11.66
1376.0 10.88
1376.5 13.00
1377.0 12.24
1377.5 11.14
1378.0 12.81
1378.5 12.26
1379.0 10.77
1379.5 13.36
1380.0 12.39
1380.5 12.88
1381.0 12.38
1381.5 12.16
1382.0 11.11
1382.5 13.19
1383.0 12.50
1383.5 12.32
1384.0 12.91
1384.5 12.78
1385.0 13.34
1385.5 12.60
1386.0 12.97
1386.5 11.39
1387.0 12.88
1387.5 13.87
1388.0 14.53
1388.5 13.30
1389.0 13.63
1389.5 15.14
1390.0 13.77
1390.5 14.78
1391.0 15.71
1391.5 14.59
1392.0 15.73
1392.5 14.38
1393.0 15.33
1393.5 15.32
1394.0 15.71
1394.5 16.77
1395.0 18.04
1395.5 15.86
1396.0 16.22
1396.5 17.37
1397.0 16.44
1397.5 18.01
1398.0 18.40
1398.5 18.08
1399.0 19.09
1399.5 17.81
1400.0 20.06
1400.5 18.63
1401.0 19.74
1401.5 20.30
1402.0 20.89
1402.5 22.37
1403.0 22.25
1403.5 22.38
1404.0 23.67
1404.5 25.05
1405.0 24.36
1405.5 25.24
1406.0 26.54
1406.5 26.39
1407.0 25.79
1407.5 29.47
1408.0 29.93
1408.5 27.27
1409.0 29.54
1409.5 30.64
1410.0 31.82
1410.5 32.35
1411.0 32.38
1411.5 32.56
1412.0 34.30
1412.5 35.87
1413.0 35.02
1413.5 35.93
1414.0 37.61
1414.5 36.96
1415.0 39.20
1415.5 39.97
1416.0 41.60
1416.5 41.61
1417.0 42.41
1417.5 43.75
1418.0 44.98
1418.5 45.45
1419.0 46.95
1419.5 48.51
1420.0 49.83
1420.5 51.22
1421.0 50.21
1421.5 51.47
1422.0 50.79
1422.5 55.26
1423.0 54.12
1423.5 55.63
1424.0 57.03
1424.5 56.46
1425.0 58.85
1425.5 59.37
1426.0 58.83
1426.5 61.42
1427.0 63.01
1427.5 61.42
1428.0 64.39
1428.5 64.73
1429.0 65.74
1429.5 66.49
1430.0 67.93
1430.5 67.43
1431.0 69.01
1431.5 68.65
1432.0 70.21
1432.5 69.59
1433.0 70.74
1433.5 72.77
1434.0 72.26
1434.5 72.27
1435.0 71.94
1435.5 72.64
1436.0 73.82
1436.5 74.77
1437.0 74.68
1437.5 75.05
1438.0 74.85
1438.5 76.18
1439.0 74.97
1439.5 74.99
1440.0 76.25
1440.5 75.68
1441.0 75.45
1441.5 75.22
1442.0 75.46
1442.5 76.12
1443.0 75.82
1443.5 74.46
1444.0 75.64
1444.5 75.28
1445.0 74.14
1445.5 75.35
1446.0 74.27
1446.5 73.97
1447.0 74.60
1447.5 74.73
1448.0 72.82
1448.5 73.40
1449.0 72.01
1449.5 74.22
1450.0 71.63
1450.5 72.62
1451.0 70.79
1451.5 71.60
1452.0 72.37
1452.5 68.20
1453.0 69.54
1453.5 69.95
1454.0 69.15
1454.5 68.38
1455.0 70.33
1455.5 68.40
1456.0 66.76
1456.5 68.52
1457.0 66.25
1457.5 68.36
1458.0 66.82
1458.5 67.27
1459.0 68.08
1459.5 67.11
1460.0 65.88
1460.5 65.66
1461.0 68.02
1461.5 67.77
1462.0 66.67
1462.5 68.21
1463.0 68.15
1463.5 68.56
1464.0 66.57
1464.5 68.51
1465.0 69.90
1465.5 70.25
1466.0 70.90
1466.5 68.80
1467.0 71.53
1467.5 72.46
1468.0 74.84
1468.5 72.80
1469.0 74.12
1469.5 75.28
1470.0 76.86
1470.5 76.75
1471.0 79.02
1471.5 78.50
1472.0 80.41
1472.5 80.88
1473.0 82.57
1473.5 83.06
1474.0 83.53
1474.5 86.90
1475.0 87.51
1475.5 88.08
1476.0 89.97
1476.5 91.89
1477.0 91.61
1477.5 93.61
1478.0 95.43
1478.5 96.72
1479.0 97.33
1479.5 97.20
1480.0 101.16
1480.5 101.68
1481.0 102.67
1481.5 103.65
1482.0 105.27
1482.5 105.87
1483.0 106.50
1483.5 107.81
1484.0 108.96
1484.5 109.94
1485.0 110.44
1485.5 112.76
1486.0 112.04
1486.5 114.39
1487.0 113.76
1487.5 115.50
1488.0 116.90
1488.5 116.48
1489.0 116.18
1489.5 117.18
1490.0 117.56
1490.5 116.28
1491.0 117.33
1491.5 118.02
1492.0 117.51
1492.5 117.87
1493.0 118.24
1493.5 118.03
1494.0 117.83
1494.5 117.18
1495.0 116.02
1495.5 115.69
1496.0 114.88
1496.5 114.16
1497.0 113.51
1497.5 111.45
1498.0 111.68
1498.5 110.97
1499.0 109.19
1499.5 108.88
1500.0 108.18
1500.5 106.45
1501.0 107.01
1501.5 101.98
1502.0 102.57
1502.5 99.91
1503.0 100.75
1503.5 100.65
1504.0 95.05
1504.5 95.66
1505.0 94.46
1505.5 92.26
1506.0 91.39
1506.5 87.59
1507.0 88.49
1507.5 86.52
1508.0 84.66
1508.5 82.59
1509.0 82.00
1509.5 79.53
1510.0 78.54
1510.5 76.42
1511.0 73.51
1511.5 73.79
1512.0 72.50
1512.5 71.50
1513.0 68.78
1513.5 68.07
1514.0 67.24
1514.5 65.55
1515.0 65.16
1515.5 64.54
1516.0 61.04
1516.5 59.09
1517.0 60.23
1517.5 59.73
1518.0 58.26
1518.5 57.24
1519.0 55.22
1519.5 54.32
1520.0 54.84
1520.5 52.70
1521.0 51.33
1521.5 51.40
1522.0 53.67
1522.5 52.75
1523.0 50.27
1523.5 49.90
1524.0 50.39
1524.5 49.39
1525.0 50.89
1525.5 49.70
1526.0 48.87
1526.5 50.83
1527.0 49.41
1527.5 50.22
1528.0 50.25
1528.5 50.28
1529.0 51.13
1529.5 50.69
1530.0 50.21
1530.5 50.39
1531.0 51.67
1531.5 52.64
1532.0 53.82
1532.5 54.50
1533.0 55.55
1533.5 55.86
1534.0 55.79
1534.5 56.53
1535.0 56.06
1535.5 58.26
1536.0 59.40
1536.5 60.02
1537.0 60.04
1537.5 60.48
1538.0 61.80
1538.5 61.42
1539.0 62.27
1539.5 62.35
1540.0 62.16
1540.5 63.05
1541.0 61.46
1541.5 61.46
1542.0 60.83
1542.5 60.47
1543.0 61.89
1543.5 61.50
1544.0 59.48
1544.5 59.21
1545.0 58.92
1545.5 57.78
1546.0 57.20
1546.5 54.29
1547.0 53.81
1547.5 53.67
1548.0 53.42
1548.5 51.30
1549.0 49.47
1549.5 48.80
1550.0 47.49
1550.5 46.27
1551.0 47.11
1551.5 44.38
1552.0 43.87
1552.5 44.59
1553.0 42.83
1553.5 41.20
1554.0 39.51
1554.5 39.43
1555.0 39.53
1555.5 37.88
1556.0 37.57
1556.5 35.85
1557.0 35.42
1557.5 34.11
1558.0 33.90
1558.5 33.92
1559.0 31.07
1559.5 31.53
1560.0 31.17
1560.5 29.93
1561.0 29.58
1561.5 29.91
1562.0 30.36
1562.5 28.77
1563.0 28.04
1563.5 26.08
1564.0 28.42
1564.5 26.51
1565.0 26.02
1565.5 24.75
1566.0 25.23
1566.5 24.03
1567.0 24.62
1567.5 24.60
1568.0 23.92
1568.5 23.81
1569.0 22.61
1569.5 24.14
1570.0 22.20
1570.5 21.00
1571.0 22.05
1571.5 21.34
1572.0 20.90
1572.5 21.20
1573.0 21.49
1573.5 20.10
1574.0 20.73
1574.5 21.78
1575.0 21.00
1575.5 20.14
1576.0 20.19
1576.5 19.82
1577.0 19.71
1577.5 20.17
1578.0 19.35
1578.5 17.35
1579.0 19.11
1579.5 18.28
1580.0 19.37
1580.5 18.23
1581.0 18.71
1581.5 20.21
1582.0 17.51
1582.5 17.33
1583.0 16.99
1583.5 16.10
1584.0 16.40
1584.5 18.10
1585.0 17.19
1585.5 16.11
1586.0 16.33
1586.5 17.92
1587.0 16.72
1587.5 16.96
1588.0 17.43
1588.5 18.17
1589.0 18.56
1589.5 17.76
1590.0 16.97
1590.5 16.93
1591.0 18.16
1591.5 17.79
1592.0 16.34
1592.5 16.89
1593.0 16.69
1593.5 16.44
1594.0 15.94
1594.5 15.22
1595.0 15.80
1595.5 14.93
1596.0 17.10
1596.5 16.49
1597.0 15.05
1597.5 17.08
1598.0 16.63
1598.5 14.34
1599.0 17.30
1599.5 16.43
1600.0 17.39
1600.5 14.71
1601.0 16.08
1601.5 15.96
1602.0 15.74
1602.5 15.68
1603.0 16.35
1603.5 14.27
1604.0 14.44
1604.5 14.28
1605.0 14.92
1605.5 14.85
1606.0 15.59
1606.5 15.48
1607.0 15.26
1607.5 14.67
1608.0 14.83
1608.5 15.91
1609.0 15.73
1609.5 15.18
1610.0 14.81
1610.5 16.29
1611.0 14.54
1611.5 15.51
1612.0 15.89
1612.5 14.73
1613.0 15.58
1613.5 14.01
1614.0 15.69
1614.5 15.02
1615.0 13.57
1615.5 15.35
1616.0 14.08
1616.5 15.80
1617.0 14.22
1617.5 14.61
1618.0 14.95
1618.5 14.44
1619.0 14.89
1619.5 14.23
1620.0 15.19
1620.5 14.64
1621.0 14.79
1621.5 12.40
1622.0 15.52
1622.5 14.60
1623.0 13.13
1623.5 14.62
1624.0 14.91
1624.5 15.38
1625.0 13.64
1625.5 15.73
1626.0 14.35
1626.5 16.38
1627.0 14.34
1627.5 14.99
1628.0 14.14
1628.5 13.53
1629.0 15.29
1629.5 15.12
1630.0 15.62
1630.5 15.06
1631.0 13.91
1631.5 13.03
1632.0 13.83
1632.5 13.80
1633.0 13.68
1633.5 14.79
1634.0 14.57
1634.5 14.09
1635.0 14.43
1635.5 14.17
1636.0 14.45
1636.5 14.87
1637.0 15.03
1637.5 13.70
1638.0 13.04
1638.5 15.38
1639.0 14.32
1639.5 15.11
1640.0 12.90
1640.5 13.95
1641.0 14.23
1641.5 13.05
1642.0 13.78
1642.5 14.77
1643.0 15.04
1643.5 15.45
1644.0 13.48
1644.5 13.04
1645.0 14.58
1645.5 14.91
1646.0 14.30
1646.5 13.10
1647.0 14.76
1647.5 14.77
1648.0 14.57
1648.5 13.74
1649.0 14.36
1649.5 14.75
1650.0 13.67
1650.5 12.63
1651.0 14.37
1651.5 14.49
1652.0 14.11
1652.5 14.80
1653.0 13.62
1653.5 14.02
1654.0 13.84
1654.5 14.54
1655.0 15.35
1655.5 13.87
1656.0 15.71
1656.5 15.29
1657.0 14.70
1657.5 14.53
1658.0 15.48
1658.5 13.91
1659.0 13.97
1659.5 13.20
1660.0 14.43
1660.5 15.12
1661.0 14.47
1661.5 14.38
1662.0 13.88
1662.5 14.18
1663.0 12.90
1663.5 14.88
1664.0 13.71
1664.5 13.15
1665.0 13.43
1665.5 13.37
1666.0 14.71
1666.5 14.87
1667.0 12.94
1667.5 14.77
1668.0 14.73
1668.5 13.56
1669.0 12.83
1669.5 13.42
1670.0 13.51
1670.5 14.29
1671.0 13.73
1671.5 12.39
1672.0 14.20
1672.5 12.79
1673.0 14.74
1673.5 13.05
1674.0 13.46
1674.5 13.33
1675.0 13.58
1675.5 15.05
1676.0 14.69
1676.5 14.49
1677.0 14.27
1677.5 12.77
1678.0 13.59
1678.5 13.57
1679.0 13.23
1679.5 14.42
1680.0 13.42
1680.5 13.44
1681.0 13.18
1681.5 12.36
1682.0 14.49
1682.5 15.08
1683.0 14.15
1683.5 13.23
1684.0 11.85
1684.5 14.15
1685.0 14.99
1685.5 14.25
1686.0 14.76
1686.5 15.20
1687.0 14.92
1687.5 13.66
1688.0 14.86
1688.5 14.64
1689.0 12.79
1689.5 13.69
1690.0 12.88
1690.5 13.93
1691.0 14.48
1691.5 13.17
1692.0 12.38
1692.5 15.06
1693.0 14.33
1693.5 15.20
1694.0 12.97
1694.5 14.88
1695.0 15.69
1695.5 15.64
1696.0 13.87
1696.5 14.25
1697.0 13.92
1697.5 14.84
1698.0 14.87
1698.5 14.11
1699.0 12.96
1699.5 14.64
1700.0 13.68
1700.5 14.56
1701.0 14.27
1701.5 15.36
1702.0 14.98
1702.5 13.71
1703.0 14.36
1703.5 15.49
1704.0 13.66
1704.5 14.44
1705.0 15.05
1705.5 15.11
1706.0 14.53
1706.5 13.07
1707.0 13.13
1707.5 14.34
1708.0 14.47
1708.5 16.21
1709.0 13.49
1709.5 15.11
1710.0 14.83
1710.5 12.90
1711.0 13.60
1711.5 14.41
1712.0 13.90
1712.5 14.20
1713.0 14.73
1713.5 13.74
1714.0 14.79
1714.5 13.95
1715.0 14.06
1715.5 14.97
1716.0 14.13
1716.5 14.87
1717.0 15.97
1717.5 14.78
1718.0 14.70
1718.5 15.48
1719.0 14.68
1719.5 15.92
1720.0 14.12
1720.5 15.73
1721.0 14.93
1721.5 14.82
1722.0 16.99
1722.5 15.02
1723.0 17.25
1723.5 16.52
1724.0 17.31
1724.5 15.54
1725.0 17.46
1725.5 17.86
1726.0 16.80
1726.5 17.01
1727.0 19.31
1727.5 17.73
1728.0 17.51
1728.5 17.62
1729.0 18.78
1729.5 18.99
1730.0 19.19
1730.5 20.77
1731.0 19.49
1731.5 20.51
1732.0 21.69
1732.5 20.13
1733.0 22.20
1733.5 23.29
1734.0 21.21
1734.5 21.91
1735.0 22.47
1735.5 22.36
1736.0 24.75
1736.5 23.48
1737.0 25.96
1737.5 27.34
1738.0 25.52
1738.5 27.21
1739.0 26.60
1739.5 29.45
1740.0 28.95
1740.5 30.05
1741.0 31.06
1741.5 32.21
1742.0 32.27
1742.5 33.35
1743.0 33.71
1743.5 35.05
1744.0 34.85
1744.5 36.67
1745.0 35.92
1745.5 37.93
1746.0 40.71
1746.5 40.10
1747.0 39.89
1747.5 41.97
1748.0 41.84
1748.5 42.16
1749.0 43.74
1749.5 45.76
1750.0 46.32
1750.5 46.76
1751.0 46.91
1751.5 47.58
1752.0 50.30
1752.5 50.18
1753.0 49.96
1753.5 49.75
1754.0 51.03
1754.5 54.77
1755.0 52.51
1755.5 53.97
1756.0 54.77
1756.5 55.01
1757.0 55.42
1757.5 55.01
1758.0 55.69
1758.5 58.27
1759.0 56.66
1759.5 58.25
1760.0 56.48
1760.5 57.83
1761.0 58.44
1761.5 59.19
1762.0 57.55
1762.5 58.96
1763.0 58.79
1763.5 57.84
1764.0 58.71
1764.5 57.47
1765.0 57.37
1765.5 57.76
1766.0 55.33
1766.5 57.10
1767.0 56.03
1767.5 55.26
1768.0 55.66
1768.5 56.13
1769.0 54.69
1769.5 55.48
1770.0 52.96
1770.5 52.23
1771.0 53.88
1771.5 52.29
1772.0 52.04
1772.5 49.90
1773.0 50.46
1773.5 49.27
1774.0 48.80
1774.5 47.51
1775.0 47.64
1775.5 45.33
1776.0 44.25
1776.5 43.00
1777.0 44.26
1777.5 41.89
1778.0 40.79
1778.5 40.02
1779.0 39.56
1779.5 38.05
1780.0 37.98
1780.5 36.87
1781.0 36.10
1781.5 34.94
1782.0 34.93
1782.5 33.72
1783.0 33.39
1783.5 32.72
1784.0 32.03
1784.5 29.26
1785.0 29.85
1785.5 28.93
1786.0 29.48
1786.5 26.92
1787.0 26.96
1787.5 26.65
1788.0 26.00
1788.5 26.46
1789.0 24.73
1789.5 25.30
1790.0 22.81
1790.5 22.01
1791.0 23.94
1791.5 22.83
1792.0 22.41
1792.5 21.68
1793.0 21.55
1793.5 19.79
1794.0 21.14
1794.5 19.59
1795.0 20.45
1795.5 19.41
1796.0 17.45
1796.5 17.70
1797.0 19.35
1797.5 18.07
1798.0 17.62
1798.5 17.89
1799.0 17.14
1799.5 16.83
1800.0 17.16
1800.5 17.01
1801.0 17.93
1801.5 16.60
1802.0 17.91
1802.5 17.71
1803.0 17.51
1803.5 16.87
1804.0 16.01
1804.5 15.91
1805.0 15.59
1805.5 15.03
1806.0 15.48
1806.5 14.95
1807.0 16.70
1807.5 15.75
1808.0 14.91
1808.5 13.68
1809.0 15.12
1809.5 14.78
1810.0 14.21
1810.5 14.13
1811.0 13.21
1811.5 15.43
1812.0 14.89
1812.5 16.99
1813.0 14.87
1813.5 14.76
1814.0 16.02
1814.5 14.95
1815.0 14.96
1815.5 14.52
1816.0 14.32
1816.5 16.00
1817.0 15.59
1817.5 16.15
1818.0 14.50
1818.5 14.79
1819.0 14.06
1819.5 15.54
1820.0 13.65
1820.5 15.21
1821.0 15.63
1821.5 15.88
1822.0 14.00
1822.5 15.63
1823.0 14.18
1823.5 14.15
1824.0 13.70
1824.5 15.68
1825.0 16.08
1825.5 14.29
1826.0 14.15
1826.5 14.49
1827.0 16.77
1827.5 15.57
1828.0 14.34
1828.5 13.34
1829.0 14.24
1829.5 15.73
1830.0 16.28
1830.5 14.57
1831.0 14.24
1831.5 14.38
1832.0 13.29
1832.5 15.53
1833.0 13.93
1833.5 15.66
1834.0 13.44
1834.5 13.80
1835.0 15.05
1835.5 14.21
1836.0 15.45
1836.5 14.83
1837.0 13.89
1837.5 15.33
1838.0 15.51
1838.5 13.31
1839.0 16.30
1839.5 15.25
1840.0 15.46
1840.5 13.37
1841.0 14.28
1841.5 14.58
1842.0 15.73
1842.5 13.70
1843.0 14.17
1843.5 13.25
1844.0 14.69
1844.5 15.16
1845.0 13.54
1845.5 14.42
1846.0 15.30
1846.5 16.17
1847.0 15.43
1847.5 14.66
1848.0 13.97
1848.5 14.16
1849.0 14.38
1849.5 15.04
1850.0 14.88
1850.5 16.26
1851.0 15.16
1851.5 14.08
1852.0 16.17
1852.5 15.70
1853.0 15.03
1853.5 14.37
1854.0 13.46
1854.5 14.14
1855.0 15.69
1855.5 14.32
1856.0 13.91
1856.5 15.13
1857.0 15.17
1857.5 15.46
1858.0 15.51
1858.5 16.11
1859.0 14.32
1859.5 15.77
1860.0 14.21
1860.5 15.55
1861.0 15.15
1861.5 15.20
1862.0 15.78
1862.5 15.00
1863.0 15.91
1863.5 15.72
1864.0 15.13
1864.5 14.58
1865.0 14.43
1865.5 14.61
1866.0 14.88
1866.5 15.02
1867.0 17.43
1867.5 15.56
1868.0 15.67
1868.5 14.37
1869.0 14.49
1869.5 14.81
1870.0 15.22
1870.5 14.24
1871.0 16.37
1871.5 14.63
1872.0 15.95
1872.5 13.22
1873.0 15.09
1873.5 15.32
1874.0 15.25
1874.5 15.58
1875.0 15.33
1875.5 15.24
1876.0 13.60
1876.5 14.55
1877.0 13.25
1877.5 15.63
1878.0 15.37
1878.5 14.98
1879.0 14.48
1879.5 14.67
1880.0 16.62
1880.5 16.53
1881.0 15.10
1881.5 16.18
1882.0 13.89
1882.5 13.61
1883.0 14.78
1883.5 14.47
1884.0 14.73
1884.5 15.33
1885.0 17.60
1885.5 14.66
1886.0 15.23
1886.5 15.41
1887.0 15.17
1887.5 15.94
1888.0 16.62
1888.5 14.21
1889.0 15.34
1889.5 15.00
1890.0 15.50
1890.5 14.00
1891.0 13.82
1891.5 13.38
1892.0 15.65
1892.5 15.39
1893.0 15.30
1893.5 13.35
1894.0 14.95
1894.5 14.65
1895.0 14.12
1895.5 14.53
1896.0 15.82
1896.5 15.70
1897.0 15.25
1897.5 15.68
1898.0 14.79
1898.5 15.34
1899.0 15.32
1899.5 15.73
1900.0 105.24
1900.5 15.18
1901.0 15.19
1901.5 14.79
1902.0 17.09
1902.5 15.72
1903.0 15.66
1903.5 17.15
1904.0 16.44
1904.5 14.08
1905.0 15.89
1905.5 16.00
1906.0 16.85
1906.5 16.39
1907.0 15.96
1907.5 14.41
1908.0 14.66
1908.5 15.57
1909.0 15.76
1909.5 14.55
1910.0 15.06
1910.5 15.05
1911.0 15.42
1911.5 15.65
1912.0 15.15
1912.5 14.40
1913.0 16.38
1913.5 16.67
1914.0 15.31
1914.5 16.22
1915.0 15.76
1915.5 15.94
1916.0 15.80
1916.5 14.81
1917.0 15.88
1917.5 16.23
1918.0 14.71
1918.5 17.00
1919.0 17.11
1919.5 16.90
1920.0 17.03
1920.5 16.04
1921.0 15.18
1921.5 14.97
1922.0 14.81
1922.5 15.55
1923.0 15.44
1923.5 16.01
1924.0 13.86
1924.5 17.33
1925.0 17.30
1925.5 15.46
1926.0 16.03
1926.5 15.87
1927.0 15.72
1927.5 15.33
1928.0 15.41
1928.5 14.85
1929.0 15.65
1929.5 15.50
1930.0 15.78
1930.5 14.84
1931.0 15.56
1931.5 15.57
1932.0 16.02
1932.5 14.69
1933.0 15.88
1933.5 16.33
1934.0 16.03
1934.5 15.26
1935.0 15.16
1935.5 15.37
1936.0 16.15
1936.5 16.81
1937.0 15.45
1937.5 15.06
1938.0 15.88
1938.5 15.75
1939.0 14.86
1939.5 15.00
1940.0 15.51
1940.5 16.14
1941.0 14.65
1941.5 14.79
1942.0 16.01
1942.5 14.63
1943.0 15.71
1943.5 15.90
1944.0 15.54
1944.5 14.82
1945.0 15.59
1945.5 15.37
1946.0 15.91
1946.5 14.97
1947.0 16.52
1947.5 14.31
1948.0 15.52
1948.5 15.67
1949.0 16.43
1949.5 15.18
1950.0 16.11
1950.5 15.22
1951.0 16.27
1951.5 17.07
1952.0 15.37
1952.5 16.05
1953.0 14.95
1953.5 16.48
1954.0 16.67
1954.5 15.73
1955.0 14.80
1955.5 16.04
1956.0 16.64
1956.5 16.59
1957.0 16.38
1957.5 14.27
1958.0 15.19
1958.5 16.87
1959.0 14.76
1959.5 16.65
1960.0 17.25
1960.5 16.36
1961.0 16.65
1961.5 15.49
1962.0 14.78
1962.5 15.69
1963.0 15.61
1963.5 15.74
1964.0 16.34
1964.5 15.67
1965.0 15.94
1965.5 16.13
1966.0 15.79
1966.5 17.27
1967.0 16.16
1967.5 15.87
1968.0 15.64
1968.5 15.31
1969.0 16.89
1969.5 15.94
1970.0 14.96
1970.5 15.38
1971.0 15.72
1971.5 15.48
1972.0 16.71
1972.5 14.92
1973.0 16.24
1973.5 15.97
1974.0 14.91
1974.5 15.90
1975.0 15.79
1975.5 16.27
1976.0 15.51
1976.5 16.12
1977.0 14.55
1977.5 15.02
1978.0 16.52
1978.5 16.72
1979.0 15.88
1979.5 15.42
1980.0 16.77
1980.5 14.23
1981.0 15.27
1981.5 16.45
1982.0 16.44
1982.5 15.10
1983.0 14.42
1983.5 17.09
1984.0 16.06
1984.5 15.22
1985.0 15.99
1985.5 16.67
1986.0 13.88
1986.5 16.84
1987.0 16.55
1987.5 14.30
1988.0 16.58
1988.5 14.54
1989.0 16.88
1989.5 16.30
1990.0 17.78
1990.5 15.50
1991.0 15.99
1991.5 16.83
1992.0 15.48
1992.5 15.44
1993.0 15.71
1993.5 15.95
1994.0 15.15
1994.5 16.40
1995.0 16.45
1995.5 16.08
1996.0 17.39
1996.5 15.77
1997.0 17.08
1997.5 15.60
1998.0 16.65
1998.5 14.50
1999.0 16.21
1999.5 15.91
2000.0 15.66
