Bank  Sockets  Channels    Cable    Contacts      Notes
B1    1..6     1..6        S6_/1    S6_1..6
B1    7..21    7..21       S15_/1   S15_1..15
B1    22..41   22..41      S20_/1   S20_1..20
B1    42       42          (dead)
B1    43..62   43..62      S20_/2   S20_21..40
B1    63..64   63..64      (empty)

B2    1..6     65..70      S6_/2    S6_7..12
B2    7..24    71..88      S18_/1   S18_1..18
B2    25..42   89..106     S18_/2   S18_19..36
B2    43       107         (dead)
B2    44..63   108..127    S20_/3   S20_41..60
B2    64       128         (empty)

B3    1..32    129..160    S32_/1   S32_1..32
B3    33..64   161..192    S32_/2   S32_33..64

B4    1..32    193..224    S32_/3   S32_65..96
B4    33..64   225..256    S32_/4   S32_97..128

B5    1..32    257..288    S32_/5   S32_129..160
B5    33..64   289..320    S32_/6   S32_161..192

B6    1..32    321..352    S32_/7   S32_193..224
B6    33..64   353..384    S32_/8   S32_225..256

B7    1..32    385..416    S32_/9   S32_257..288
B7    33..64   417..448    S32_/10  S32_289..320

B8    1..14    449..462    S14_/1   S14_1..14
B8    15..32   463..480    S18_/3   S18_37..54
B8    33..64   481..512    S32_/11  S32_321..352

B9    1..10    513..522    S10_/1   S10_1..10
B9    11..28   523..540    S18_/4   S18_55..72
B9    29..46   541..558    S18_/5   S18_73..90
B9    47..64   559..576    S18_/6   S18_91..108

B10   1..10    577..586    S10_/2   S10_11..20
B10   11..28   587..604    S18_/7   S18_109..126
B10   29..46   605..622    S18_/8   S18_127..144
B10   47..64   623..640    S18_/9   S18_145..162

B11   1..10    641..650    S10_/3   S10_21..30
B11   11..28   651..668    S18_/10  S18_163..180
B11   29..46   669..686    S18_/11  S18_181..198
B11   47..64   687..704    S18_/12  S18_199..216

B12   1..10    705..714    S10_/4   S10_31..40
B12   11..28   715..732    S18_/13  S18_217..234
B12   29..46   733..750    S18_/14  S18_235..252
B12   47..64   751..768    S18_/15  S18_253..270

B13   1..10    769..778    S10_/5   S10_41..50
B13   11..28   779..796    S18_/16  S18_271..288
B13   29..46   797..814    S18_/17  S18_289..306
B13   47..64   815..832    S18_/18  S18_307..324

B14   1..15    833..847    S15_/2   S15_16..30
B14   16..30   848..862    S15_/3   S15_31..45
B14   31..46   863..878    S16_/1   S16_1..16
B14   47..64   879..896    S18_/19  S18_325..342

B15   1..6     897..902    S6_/3    S6_13..18
B15   7..18    903..914    S12_/1   S12_1..12
B15   19..33   915..929    S15_/4   S15_46..60
B15   34..48   930..944    S15_/5   S15_61..75
B15   49..64   945..960    S16_/2   S16_17..32

B16   1..6     961..966    S6_/4    S6_19..24
B16   7..18    967..978    S12_/2   S12_13..24
B16   19..33   979..993    S15_/6   S15_76..90
B16   34..48   994..1008   S15_/7   S15_91..105
B16   49..64   1009..1024  S16_/3   S16_33..48

B17   1..6     1025..1030  S6_/5    S6_25..30
B17   7..18    1031..1042  S12_/3   S12_25..36
B17   19..33   1043..1057  S15_/8   S15_106..120
B17   34..48   1058..1072  S15_/9   S15_121..135
B17   49..64   1073..1088  S16_/4   S16_49..64

B18   1..4     1089..1092  S4_/1    S4_1..4
B18   5..19    1093..1107  S15_/10  S15_136..150
B18   20..34   1108..1122  S15_/11  S15_151..165
B18   35..49   1123..1137  S15_/12  S15_166..180
B18   50..64   1138..1152  S15_/13  S15_181..195

B19   1..4     1153..1156  S4_/2    S4_5..8
B19   5..19    1157..1171  S15_/14  S15_196..210
B19   20..34   1172..1186  S15_/15  S15_211..225
B19   35..49   1187..1201  S15_/16  S15_226..240
B19   50..64   1202..1216  S15_/17  S15_241..255

B20   1..4     1217..1220  S4_/3    S4_9..12
B20   5..19    1221..1235  S15_/18  S15_256..270
B20   20..34   1236..1250  S15_/19  S15_271..285
B20   35..49   1251..1265  S15_/20  S15_286..300
B20   50..64   1266..1280  S15_/21  S15_301..315

B21   1..5     1281..1285  S5_/1    S5_1..5
B21   6..19    1286..1299  S14_/2   S14_15..28
B21   20..34   1300..1314  S15_/22  S15_316..330
B21   35..49   1315..1329  S15_/23  S15_331..345
B21   50..64   1330..1344  S15_/24  S15_346..360

B22   1..5     1345..1349  S5_/2    S5_6..10
B22   6..19    1350..1363  S14_/3   S14_29..42
B22   20..34   1364..1378  S15_/25  S15_361..375
B22   35..49   1379..1393  S15_/26  S15_376..390
B22   50..64   1394..1408  S15_/27  S15_391..405

B23   1..6     1409..1414  S6_/6    S6_31..36
B23   7..20    1415..1428  S14_/4   S14_43..56
B23   21..34   1429..1442  S14_/5   S14_57..70
B23   35..49   1443..1457  S15_/28  S15_406..420
B23   50..64   1458..1472  S15_/29  S15_421..435

B24   1..12    1473..1484  S12_/4   S12_37..48
B24   13..24   1485..1496  S12_/5   S12_49..60
B24   25..36   1497..1508  S12_/6   S12_61..72
B24   37..50   1509..1522  S14_/6   S14_71..84
B24   51..64   1523..1536  S14_/7   S14_85..98

B25   1..12    1537..1548  S12_/7   S12_73..84
B25   13..24   1549..1560  S12_/8   S12_85..96
B25   25..36   1561..1572  S12_/9   S12_97..108
B25   37..50   1573..1586  S14_/8   S14_99..112
B25   51..64   1587..1600  S14_/9   S14_113..126

B26   1..6     1601..1606  S6_/7    S6_37..42
B26   7..16    1607..1616  S10_/6   S10_51..60
B26   17..28   1617..1628  S12_/10  S12_109..120
B26   29..40   1629..1640  S12_/11  S12_121..132
B26   41..52   1641..1652  S12_/12  S12_133..144
B26   53..64   1653..1664  S12_/13  S12_145..156

B27   1..8     1665..1672  S8_/1    S8_1..8
B27   9..16    1673..1680  S8_/2    S8_9..16
B27   17..28   1681..1692  S12_/14  S12_157..168
B27   29..40   1693..1704  S12_/15  S12_169..180
B27   41..52   1705..1716  S12_/16  S12_181..192
B27   53..64   1717..1728  S12_/17  S12_193..204

B28   1..8     1729..1736  S8_/3    S8_17..24
B28   9..16    1737..1744  S8_/4    S8_25..32
B28   17..28   1745..1756  S12_/18  S12_205..216
B28   29..40   1757..1768  S12_/19  S12_217..228
B28   41..52   1769..1780  S12_/20  S12_229..240
B28   53..64   1781..1792  S12_/21  S12_241..252

B29   1..8     1793..1800  S8_/5    S8_33..40
B29   9..16    1801..1808  S8_/6    S8_41..48
B29   17..28   1809..1820  S12_/22  S12_253..264
B29   29..40   1821..1832  S12_/23  S12_265..276
B29   41..52   1833..1844  S12_/24  S12_277..288
B29   53..64   1845..1856  S12_/25  S12_289..300

B30   1..8     1857..1864  S8_/7    S8_49..56
B30   9..16    1865..1872  S8_/8    S8_57..64
B30   17..28   1873..1884  S12_/26  S12_301..312
B30   29..40   1885..1896  S12_/27  S12_313..324
B30   41..52   1897..1908  S12_/28  S12_325..336
B30   53..64   1909..1920  S12_/29  S12_337..348

B31   1..8     1921..1928  S8_/9    S8_65..72
B31   9..16    1929..1936  S8_/10   S8_73..80
B31   17..28   1937..1948  S12_/30  S12_349..360
B31   29..40   1949..1960  S12_/31  S12_361..372
B31   41..52   1961..1972  S12_/32  S12_373..384
B31   53..64   1973..1984  S12_/33  S12_385..396

B32   1..5     1985..1989  S5_/3    S5_11..15
B32   6..10    1990..1994  S5_/4    S5_16..20
B32   11..16   1995..2000  S6_/8    S6_43..48
B32   17..28   2001..2012  S12_/34  S12_397..408
B32   29..40   2013..2024  S12_/35  S12_409..420
B32   41..52   2025..2036  S12_/36  S12_421..432
B32   53..64   2037..2048  S12_/37  S12_433..444
