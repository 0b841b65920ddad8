Bank  Sockets  Channels    Cable    Contacts      Notes
B1    1..12    1..12       S12_/1   S12_1..12
B1    13..32   13..32      S20_/1   S20_1..20

B2    1..12    33..44      S12_/2   S12_13..24
B2    13..32   45..64      S20_/2   S20_21..40

B3    1..12    65..76      S12_/3   S12_25..36
B3    13..32   77..96      S20_/3   S20_41..60

B4    1..20    97..116     S20_/4   S20_61..80
B4    21..22   117..118    (empty)
B4    23       119         (dead)
B4    24..31   120..127    S8_/1    S8_1..8
B4    32       128         (empty)

B5    1..12    129..140    S12_/4   S12_37..48
B5    13..32   141..160    S20_/5   S20_81..100

B6    1        161         (dead)
B6    2..11    162..171    S10_/1   S10_1..10
B6    12..31   172..191    S20_/6   S20_101..120
B6    32       192         (empty)

B7    1..15    193..207    S15_/1   S15_1..15
B7    16       208         (dead)
B7    17..32   209..224    S16_/1   S16_1..16

B8    1..12    225..236    S12_/5   S12_49..60
B8    13..32   237..256    S20_/7   S20_121..140

B9    1..14    257..270    S14_/1   S14_1..14
B9    15..32   271..288    S18_/1   S18_1..18

B10   1..14    289..302    S14_/2   S14_15..28
B10   15..32   303..320    S18_/2   S18_19..36

B11   1..14    321..334    S14_/3   S14_29..42
B11   15..32   335..352    S18_/3   S18_37..54

B12   1..14    353..366    S14_/4   S14_43..56
B12   15..32   367..384    S18_/4   S18_55..72

B13   1..14    385..398    S14_/5   S14_57..70
B13   15..32   399..416    S18_/5   S18_73..90

B14   1..14    417..430    S14_/6   S14_71..84
B14   15..32   431..448    S18_/6   S18_91..108

B15   1..18    449..466    S18_/7   S18_109..126
B15   19       467         (dead)
B15   20..24   468..472    S5_/1    S5_1..5
B15   25..32   473..480    S8_/2    S8_9..16

B16   1..14    481..494    S14_/7   S14_85..98
B16   15..32   495..512    S18_/8   S18_127..144

B17   1..14    513..526    S14_/8   S14_99..112
B17   15..32   527..544    S18_/9   S18_145..162

B18   1..16    545..560    S16_/2   S16_17..32
B18   17..32   561..576    S16_/3   S16_33..48

B19   1..16    577..592    S16_/4   S16_49..64
B19   17..32   593..608    S16_/5   S16_65..80

B20   1..3     609..611    (empty)
B20   4        612         (dead)
B20   5..12    613..620    S8_/3    S8_17..24
B20   13..32   621..640    S20_/8   S20_141..160

B21   1..16    641..656    S16_/6   S16_81..96
B21   17..32   657..672    S16_/7   S16_97..112

B22   1..15    673..687    S15_/2   S15_16..30
B22   16..30   688..702    S15_/3   S15_31..45
B22   31..32   703..704    (empty)

B23   1..6     705..710    S6_/1    S6_1..6
B23   7..16    711..720    S10_/2   S10_11..20
B23   17..31   721..735    S15_/4   S15_46..60
B23   32       736         (empty)

B24   1..4     737..740    S4_/1    S4_1..4
B24   5..9     741..745    S5_/2    S5_6..10
B24   10..17   746..753    S8_/4    S8_25..32
B24   18..32   754..768    S15_/5   S15_61..75

B25   1..4     769..772    S4_/2    S4_5..8
B25   5..9     773..777    S5_/3    S5_11..15
B25   10..17   778..785    S8_/5    S8_33..40
B25   18..32   786..800    S15_/6   S15_76..90

B26   1..4     801..804    S4_/3    S4_9..12
B26   5..9     805..809    S5_/4    S5_16..20
B26   10..17   810..817    S8_/6    S8_41..48
B26   18..32   818..832    S15_/7   S15_91..105

B27   1..6     833..838    S6_/2    S6_7..12
B27   7..12    839..844    S6_/3    S6_13..18
B27   13..22   845..854    S10_/3   S10_21..30
B27   23..32   855..864    S10_/4   S10_31..40

B28   1..6     865..870    S6_/4    S6_19..24
B28   7..12    871..876    S6_/5    S6_25..30
B28   13..22   877..886    S10_/5   S10_41..50
B28   23..32   887..896    S10_/6   S10_51..60

B29   1..5     897..901    S5_/5    S5_21..25
B29   6..25    902..921    S20_/9   S20_161..180
B29   26       922         (dead)
B29   27..32   923..928    S6_/6    S6_31..36

B30   1..12    929..940    S12_/6   S12_61..72
B30   13       941         (dead)
B30   14..17   942..945    S4_/4    S4_13..16
B30   18..32   946..960    S15_/8   S15_106..120

B31   1..4     961..964    S4_/5    S4_17..20
B31   5..8     965..968    S4_/6    S4_21..24
B31   9..12    969..972    S4_/7    S4_25..28
B31   13..17   973..977    S5_/6    S5_26..30
B31   18..22   978..982    S5_/7    S5_31..35
B31   23..32   983..992    S10_/7   S10_61..70

B32   1..6     993..998    S6_/7    S6_37..42
B32   7..26    999..1018   S20_/10  S20_181..200
B32   27       1019        (empty)
B32   28       1020        (dead)
B32   29..32   1021..1024  S4_/8    S4_29..32
