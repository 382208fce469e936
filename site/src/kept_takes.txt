2012005001026110d30000001140000030000001030000000106010030000210000000000000050100000010000c00000001
0100000101020000000008000040010000004000000000000103001000030000000000020000000103002000010d00100000
0201000000050100100002000050020300009000020000200001000020012100001000013020000002000000100100000000
0800000000010020101003000050000300001000020000000103000020000300010010000010100001010000020c10000000
0000000100000010f00002000060000700006002010010200000000060010400200100020000000000000000010100005100
0000000001070010200003000021003200000001003000000004000031000000101000030000000100000050020100201000
0210003000000000500001000011000000104010010010020101010000000100000001010100000010000000010000000010
0300006000000000001002002180000000003103010000700001000020000100001001040000000101000020100100000000
0000201001001001101001000030000000100000010100300100000011000101003000003000800001100020010100102000
000000200102000020000000002002021100100100000021010001100000000000000000001001010000000000000000200
