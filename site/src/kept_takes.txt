2012005001026110d31000001140000030000001030000000106011030000210000000000000050100000010000c00000001
0100000101020000000008000040010000004000000000001103001000030000000000020000000103002000010d00100000
0201000000050100100002030050020300009000020000200001000020012100001000013030000002000000100100000000
0800000000010120101003000050000300001000020000000103000020000300010010000010100001010000020c10000000
0000000100000010f00002000060000700006002010010200000000060010400200100020000000000000000010100005100
0000000021070010200003000021003200000001003000000004000031000000101000030000000100000050020100201000
0210003000000000500001000011000000104010010010020101010000000100000001010100000010000000020000000010
0300006000000000001002002180000000003103010000700001000020000100001001040000000101000020100100000000
0000201001001001101001010030000000100000010100300100000011000101003000003000800001100020010100102000
000100200102000020000000002012021100100100000021010001100000000000000000001001110000000000000000200
