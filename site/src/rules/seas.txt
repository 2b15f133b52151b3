029 0c9 038 019 017 01c 01a 01a 088 009 007 05a 09b 01b 009 02a 059 048 0da 09a 0za 05b 008 03b 04a
07b 05b 04b 078 03c 00b 009 009 04b 1ta 008 0b9 0e8 0na 088 089 3e9 037 049 02c 08c 08a 018 008 09b
01c 05b 03a 049 018 00a 089 03b 027 079 01c 07b 02c 3v7 059 0cb 007 01c 04a 0ob 058 03c 007 049 078
00a 039 01c 0sb 06b 069 0h9 009 02b 069 039 059 00a 03c 008 029 038 01a 09b 07c 048 0t7 0g9 098 0v9
149 06c 038 028 008 069 09a 029 00b 00b 107 01b 03c 078 01b 04a 039 129 08a 0bc 0l9 02a 05a 02b 05a
048 00c 008 007 06b 0bb 049 1j9 00a 03b 02a 049 00b 03a 067 0ba 05b 0k7 0ca 019 0pb 038 01a 019 02a
2h9 0ac 03a 1wa 03a 008 008 009 02a 068 029 05b 039 029 21c 04b 01b 0ec 01a 01a 019 0xb 008 008 0ab
09a 018 04b 00a 049 06a 06b 0da 039 07b 0bc 039 009 059 01c 04a 02b 0ja 017 0ma 057 02a 03b 068 049
05a 02a 028 03a 048 04b 1dc 02b 059 009 019 038 2ja 03a 009 019 048 00c 029 0a8 0n9 048 087 0fc 00a
078 048 09b 089 109 037 03a 008 009 067 02a 017 068 018 00c 009 0mc 059 079 048 049 05b 048 028 00a
07c 008 04b 028 04c 0ab 07c 01b 009 09a 029 0ec 0pc 04a 05a 01a 07c 039 03c 05a 017 019 06a 0ab 09a
00c 028 1hc 00a 009 0eb 00a 009 05b 00c 008 028 009 01c 029 037 028 01a 00a 02a 009 00a 0cc 0pb 00a
008 048 09a 178 00a 00b 00a 077 04a 00a 039 03a 048 047 0gc 04a 00c 07c 029 079 039 019 067 048 007
017 00c 06c 009 1gc 007 03c 0d8 03c 05c 029 049 01b 039 028 03b 008 0b9 158 018 01b 008 0eb 03b 058
0da 028 02a 02c 01a 01c 017 008 0da 03b 0e8 00b 0ec 01b 04a 01c 0qb 00c 00a 038 098 049 08a 08a 0gb
069 0aa 0d9 027 0eb 04b 01a 05b 01b 03a 0da 0gb 0bb 039 03b 029 047 06a 1pa 07a 0a8 0g9 0a8 0l9 05a
13c 0fa 0hb 02b 0bb 038 01b 03c 077 01c 028 09c 009 03b 06b 007 07c 019 008 09a 078 0s8 039 019 058
0vb 02a 039 0b9 0c9 0b8 019 0s8 06b 02c 00c 1lb 01a 03b 00c 029 0a9 0ea 029 01c 008 00a 00c 00b 049
058 02a 05c 00a 018 01b 007 018 039 0i9 00a 009 0eb 038 1cb 04c 019 047 0n8 069 06c 029 00a 099 078
008 00a 09b 04b 0g9 01a 069 00c 078 008 028 03c 00a 009 0ca 0aa 027 008 03a 037 01a 03a 0ec 0la 019
079 2ac 0f8 0c9 008 037 038 04c 0ja 0a8 09a 2ca 048 00a 037 017 038 01a 077 0ic 04a 04a 4x9 057 02b
0fc 038 0vb 01b 00c 03b 0f9 03c 07c 019 019 03b 028 009 0ca 03a 0f8 00a 02a 049 029 03a 037 07a 02c
039 04c 027 04a 00a 00b 028 018 0l9 059 01b 02b 019 00b 079 009 08b 03c 019 0cc 01a 0qb 0kc 07a 0uc
02c 0g8 049 029 357 04a 03b 038 04c 067 02b 02a 019 019 017 08b 00b 027 007 077 0ea 009 1z7 039 02b
04a 049 057 019 01b 08b 047 00b 0fc 00a 007 02a 03a 06a 0aa 1k8 179 05b 018 007 00c 0d9 098 04c 01a
01b 04a 009 008 029 048 01c 038 047 029 01c 02c 008 03c 09c 04c 00a 02b 00a 039 017 009 0gb 068 02a
028 05c 0d9 00b 00a 03b 0ha 077 0d7 089 019 0jc 019 019 037 09c 00a 00c 0c9 1d7 06b 069 008 058 038
077 0b9 02b 0gc 06b 188 01b 01c 06a 09b 009 088 02b 00a 06b 0hb 027 0gb 08a 0h9 028 009 02c 01b 09b
01b 0c8 00a 038 059 04a 0d9 0s9 04a 008 02b 069 02c 039 01c 059 059 08a 01a 03b 079 01b 009 01c 079
00a 02a 22a 049 048 009 008 0ab 017 02a 06a 047 0fc 038 08c 00b 019 03a 01c 098 048 01c 029 03a 019
02a 009 06a 0i8 039 3ub 01c 00c 028 029 03a 018 048 059 018 008 01a 089 039 017 0x8 00c 03b 01a 039
028 04a 039 008 049 009 0s8 04c 0ja 06c 03b 038 029 00a 048 0kc 089 009 009 0d7 32a 007 06b 018 0lc
0a9 097 00a 037 19c 0d8 0ba 009 0db 00b 0fc 15a 01b 06b 059 0ec 099 05a 0f9 04c 00a 027 028 01b 017
038 019 00a 007 00c 018 0cb 03a 02a 02b 05a 269 09c 0tc 08b 0eb 08b 00a 08c 027 04b 028 0b9 078 068
0ba 048 03a 058 008 0c9 09a 00a 018 01a 009 06c 00a 01a 029 01c 007 037 0fa 1e7 059 009 00b 027 01b
019 009 008 049 0ab 049 0ea 0f9 0bb 0b9 028 008 02b 038 017 098 009 0db 08a 029 06c 009 06a 099 0ea
04b 02a 00a 058 009 05a 06a 01b 04a 0tc 01b 0d7 019 039 1w8 07c 14b 017 00a 0j7 0x7 009 008 009 00b
04a 109 089 0aa 029 01c 018 04a 04b 0uc 008 007 077 0a9 0j7 038 007 01a 087 029 06a 019 049 0b9 0nc
03b 019 06a 00b 0p8 008 1u9 459 017 049 00c 019 0g9 019 05c 00b 05c 00a 00b 01a 0ua 028 008 009 019
02a 039 038 009 1vb 0dc 007 058 09c 00b 099 05c 017 05c 009 1lb 059 09a 07a 297 01b 049 0b8 0aa 009
017 00c 008 018 03a 01c 028 019 0bb 01a 009 039 019 019 0sc 02a 009 02a 009 04b 02a 09a 05a 01c 097
00a 069 00a 079 0oa 059 00a 00a 038 0a9 0i7 0va 009 00a 02a 059 009 03b 058 00a 058 0aa 0d9 01c 01a
038 0hc 03a 00c 007 0h8 04b 029 2r8 009 1q9 009 089 04c 047 1jb 009 06a 079 00c 0h8 02b 06a 029 0g9
00c 02a 029 0a9 04c 04c 02c 00a 019 028 3uc 138 038 0a8 058 028 00a 09a 009 06c 03b 02c 1m8 01a 04a
047 10a 0m8 028 019 089 007 05b 039 05a 09a 039 05a 019 01a 04a 037 04b 1ja 01a 078 019 00b 0d8 00a
079 00c 028 01c 0pb 00a 038 00b 0d9 007 039 077 0b7 1ab 00a 0bb 088 07a 019 059 068 00a 00a 019 058
009 029 01c 009 00a 01b 1ab 3y9 0e9 0c7 00b 0ca 08c 047 028 02a 0e9 00a 00a 03b 01a 04b 06a 07a 0da
02a 1bc 07b 09c 02a 04c 01b 097 028 0c8 037 028 037 01c 048 07c 01a 01a 0ya 04b 088 06c 048 02a 01b
039 01a 009 01b 01a 0b7 097 019 00a 039 18c 049 01a 0e9 0r8 02c 0k8 09b 037 05b 019 0d7 06c 04a 01a
088 069 02a 068 048 009 079 07b 02a 08a 009 009 0bc 03b 00b 007 018 02a 028 02a 0d9 02b 029 02b 01b
0ab 0va 06b 00a 00a 007 019 079 04a 5cb 00b 028 07c 00c 03c 028 00a 0da 0ja 00a 017 0k8 08b 039 019
04c 0kb 02a 038 00b 08a 0d8 00b 0c8 059 0sc 047 00b 0c8 028 007 019 02b 00c 00b 0cb 0da 01b 07b 02b
028 1p9 0j8 008 068 00c 008 01a 0sc 00a 03a 067 047 1i7 02a 038 069 0ga 0gb 028 00a 0ab 028 0c9 02b
01a 0fb 089 029 00a 0a8 039 01a 01a 26a 0k7 01a 03c 00c 07c 019 029 018 0ca 089 018 049 009 1mc 0pc
0e7 03b 048 008 06c 04b 038 04c 467 019 098 058 029 00b 048 09a 028 00b 009 0lc 038 03c 1yb 00a 0eb
0la 029 008 02c 019 06a 04a 0cb 009 049 01a 03a 008 027 07a 0cc 00a 00c 158 07b 05a 029 02c 00c 008
00c 17b 03a 01a 028 087 039 01b 037 019 029 01b 088 027 04c 009 049 048 208 038 00b 0a8 04b 01c 019
03b 0a8 038 018 008 037 0d9 007 06c 097 02c 019 0t9 028 01b 0cc 0c9 008 0f8 03c 07a 01a 03b 018 09b
039 01b 00a 008 0b9 01a 08c 2ec 02b 08a 019 02a 037 098 067 069 009 009 00b 009 02b 1l9 008 00b 019
0ia 0nb 019 009 03c 07b 09a 14b 03b 00b 068 029 009 03b 079 008 057 02c 02b 02c 02a 0jc 097 039 049
00b 068 029 0b9 02c 009 029 037 00a 01b 02b 0fa 017 06c 017 027 079 06a 009 02b 0bb 05b 039 018 02b
089 03b 049 099 039 019 03a 01b 0f8 058 348 069 02a 0db 08b 078 00c 04c 02c 0d9 007 0ca 02a 0h8 00a
07c 06a 059 00a 03b 029 048 00c 0ib 049 00a 00a 038 00b 029 029 057 02a 0ga 00a 00a 01a 057 0p9 059
04a 00b 0f9 00b 2m8 079 08c 01a 0ac 00c 0j9 009 018 007 00a 088 04c 037 097 017 019 078 01c 029 00c
01a 009 09a 028 02a 00a 01a 01b 08c 068 009 0zc 028 017 009 018 00a 00a 02b 048 017 05c 03a 039 038
099 049 02b 0bc 01b 018 089 01a 00b 09b 029 0p9 078 018 0sa 1g9 02b 038 05b 019 027 0ac 02a 008 08c
02b 087 0ac 048 02b 00c 00c 0b9 019 028 0l9 1ma 0p8 028 018 038 048 04b 00b 1ga 009 049 01a 0a9 069
00a 008 027 00b 059 00b 03a 05b 0j9 018 008 01b 06a 0t9 02a 00a 02a 0i9 0a9 0b9 108 09b 00c 12c 03b
00a 03a 04a 029 009 038 058 0fb 009 049 05b 26b 048 01a 0da 00a 0ac 007 047 06a 077 01c 04b 0bb 009
059 0ec 00b 017 00b 0db 0fa 05c 039 0ac 00c 0e9 09a 01a 01b 07b 01c 01c 099 099 03b 00b 009 00b 009
06b 049 00b 0ga 0dc 018 048 03c 09b 04a 08b 03a 048 008 047 0u9 04a 0fa 17a 05b 02a 077 09a 04c 087
0fa 00c 0b7 007 017 00b 00b 05c 08a 009 0c7 03c 05c 3wb 15b 0hc 0o7 028 047 0o9 01a 07a 00a 098 4yb
008 09a 00a 00c 028 007 059 007 0pa 009 028 06b 05a 00a 0ac 09b 009 0t9 0l8 057 0fa 037 00c 019 057
028 01a 00b 089 089 019 0ba 048 05a 01b 007 01c 008 007 027 0ec 008 009 049 007 038 049 04c 04a 05b
018 0d7 049 039 0c8 05a 01a 05a 0ja 089 01c 00b 0ib 01c 02a 067 01b 01b 0k9 01b 038 08b 029 01c 02a
0n8 0ca 03a 04a 00a 02a 018 00b 008 3nc 04b 008 01a 008 00b 01b 01c 1ic 00c 05b 029 04a 0ba 0aa 018
05b 039 018 0d8 009 0cc 00b 069 047 078 01a 03b 00b 01a 097 0w9 01a 018 03a 04a 058 06a 019 2rb 019
00a 04a 01b 01a 159 0e8 06a 1ib 029 01b 069 04b 069 017 008 01b 01a 048 029 00c 018 03a 0k8 057 0l7
00a 009 02a 01b 0f8 03a 0aa 009 1ub 038 09c 0fc 01b 019 01a 078 0a8 0ua 009 07a 00a 098 008 009 03a
04b 03a 08b 09a 00c 03a 007 037 029 01b 06b 088 00c 017 00b 0a8 089 049 018 028 0bb 0ib 12a 00a 008
02c 028 0eb 00a 06a 0aa 02b 0a9 079 01c 0g8 4rc 029 1n9 05b 0i9 00b 03a 05a 159 03a 03a 03c 06a 008
04b 04a 0lb 098 009 07b 0ac 078 0fb 0cb 02a 058 00a 0k8 007 028 017 00a 05a 0gb 028 13a 049 00c 03a
04b 007 0l8 009 017 008 089 01b 01b 00b 00c 0i9 029 089 0e8 029 04a 03c 0ba 008 00a 03b 037 00c 0fc
077 058 0x9 0a9 01b 01b 038 06c 06b 019 0f9 019 02a 027 2c7 019 098 01b 05b 05b 02a 019 0e8 0dc 00c
058 02a 039 0pc 04a 04a 03b 008 049 05b 0ea 0c9 00a 019 02a 009 0w8 02c 01c 0ua 048 009 019 04b 0d9
1n9 157 25a 03b 00c 01b 028 38c 038 0fb 04a 08b 068 008 01a 01c 02a 037 0ic 0ab 03c 05b 019 01c 0i8
04a 00a 00b 097 09b 02c 04a 0u8 07a 00c 03a 09c 02c 03a 018 04a 068 00a 019 028 058 0fc 00a 00a 01a
018 30b 018 008 0da 039 018 089 058 0n7 03a 0jb 09b 0x7 019 029 019 01a 00c 009 0k8 00a 019 02b 019
028 06a 039 06b 07b 03a 01c 0fc 0na 039 03b 00b 1w9 088 0a7 017 048 008 049 0kb 029 05a 22c 018 008
06a 01c 01a 057 01a 08a 0d8 009 0g8 04b 039 00b 057 089 05a 068 01c 0y9 049 057 0oa 019 2ga 008 00c
029 07a 018 059 04a 027 007 00b 01b 06c 069 00c 06a 038 397 00a 05b 00b 018 01a 0db 009 0ka 01b 009
04a 04a 089 2da 02b 03a 04a 0s8 00b 009 0ba 03a 0m8 0cc 007 07b 0oa 0bb 0d8 0k8 04a 02a 00a 028 02c
009 039 0a9 02a 03a 01a 0xc 0h9 08b 03a 07a 018 02c 027 03a 0hb 019 028 04c 01a 028 0ab 09a 089 23b
03a 01a 0lc 01c 03a 06c 04a 037 00a 01a 007 07c 028 0v9 08a 01b 019 048 05b 0ba 0b8 04b 087 00a 007
1j9 017 038 01a 09a 02a 0bb 01a 03a 068 04c 017 00c 059 038 0cc 01c 067 029 0ca 048 0d7 019 058 0ka
08a 02a 0e9 039 038 13c 037 00c 037 059 169 078 00c 0g9 1yc 019 017 027 04a 048 0bc 0aa 0c9 2ac 009
01b 04a 008 05c 009 04a 038 05a 04a 0db 04b 07b 0lb 02a 00a 018 0b8 017 0q9 01a 0c7 009 00a 097 03a
01a 0c9 01a 029 009 09b 017 02c 0nc 069 0u9 01a 03a 097 099 04b 04b 07b 0ac 078 0ea 04c 24c 037 08a
009 03a 0a9 0ec 01a 07a 0ja 07b 02c 04b 00a 008 0ua 099 02c 00a 077 089 1na 088 009 028 01b 01b 029
02b 019 059 0r9 038 017 0l8 02c 05c 029 03a 0s9 03b 00c 009 0h7 05b 059 029 029 029 0ya 048 0qa 02b
039 0i9 03b 04a 06a 01b 06a 009 019 14a 08c 0b7 017 038 0bb 03b 02b 0ma 019 01a 01b 059 02b 00a 038
0wc 05a 07b 02b 03c 02c 0rb 039 0ab 017 0ma 0aa 2qc 008 03a 19c 0u9 048 0bb 029 0h8 279 028 00a 00b
39a 0k7 02c 007 08a 0f9 02a 00c 0a9 008 0hb 079 018 0c8 05b 05a 08a 019 00b 04a 00c 028 067 01b 04b
017 0bc 01a 06a 028 0dc 019 017 029 0u9 007 0aa 008 03b 059 068 037 1ba 03c 01a 03a 0a8 089 088 007
07a 05b 03b 018 018 0ac 017 039 017 0l8 00a 0kb 0ib 028 2bc 008 09b 0ga 078 02c 0ua 03b 1a9 00c 058
02b 01b 03c 0c9 00c 028 018 099 008 0ac 099 00c 0b9 02a 0b9 577 00c 07b 05b 198 0h9 1fc 047 00a 068
058 02c 00c 018 018 05a 1h8 01b 04b 07b 048 0b9 047 1ba 00a 00c 01c 038 05b 059 0y9 167 037 08a 11b
00a 05c 1a9 088 05c 017 007 0p9 01c 0pa 038 0d9 0bb 00b 197 00b 0b8 028 038 0ib 03c 00c 04b 028 0rc
007 01a 0a7 018 0gb 09c 0nb 00b 00c 07c 039 02c 03a 0rc 058 0bc 09b 028 0j7 029 01a 038 08a 18c 01a
00b 019 018 047 00c 039 00b 04c 04b 01c 0ua 007 03a 007 01b 00a 029 029 017 027 069 01c 0ga 09c 02b
01b 069 017 048 00b 0zb 08a 029 05c 06a 03b 029 019 0g7 09b 009 02c 04c 049 00c 02b 06c 00a 007 00a
00a 04b 08a 059 04b 059 01a 048 029 04b 048 05c 009 079 01b 0tc 04a 02a 008 029 3cc 03b 02a 019 059
00b 059 048 007 029 01b 039 049 1da 07a 058 019 008 0a8 068 028 058 099 05c 2ma 019 0f9 028 02c 069
068 047 038 0eb 0ec 0j8 03c 04c 05a 1y8 01a 068 0b9 049 008 02c 007 059 03b 03a 0ob 00b 1d9 03a 05c
00b 0ia 018 04a 0ib 0u8 029 079 02a 0c7 00a 00b 068 02b 018 07b 007 0h8 00a 01a 02c 0b9 007 00c 049
008 02a 01a 18b 05b 039 088 007 01b 038 0hb 02b 009 009 0eb 00a 03b 03c 06c 01a 017 09b 1ob 059 08a
029 00b 03c 1v9 009 00b 029 0ka 02a 02c 02a 029 047 04c 019 00a 069 009 079 00b 229 00a 02a 07b 01b
04b 028 00b 018 01c 03a 029 009 02b 027 1vb 0b9 04c 08c 098 01c 029 069 02b 02b 009 01b 03a 08c 2qb
00a 06b 01a 028 069 017 0ua 00c 03c 1o8 079 018 0ta 009 009 037 078 019 018 029 018 0b9 0j7 008 00a
02a 059 04a 04a 01c 00b 00b 068 00a 007 038 029 02a 01c 029 077 00a 019 08b 009 08b 0ic 0cc 06c 00c
0ab 058 00b 007 019 09b 3j8 02b 009 079 02a 088 00b 1pa 03a 07a 04a 06c 00a 04c 08c 059 08b 04c 08a
08a 02b 0ia 009 037 059 039 01c 01a 00b 029 01b 048 058 008 09b 05b 029 05a 04b 099 03b 00a 019 0ga
308 019 01c 018 0e8 01b 0vb 00a 06c 089 069 05a 05c 029 009 0p9 0hb 019 01b 00b 017 03b 077 01b 058
067 01a 04a 007 09c 1kc 01c 04a 068 12a 048 19c 01c 01a 01c 0m8 00c 019 03a 02c 00c 07c 09b 02b 007
01a 017 02b 04c 028 01c 019 058 05b 039 00a 028 1pa 0ac 098 06b 0p9 018 00b 068 03a 04b 088 04b 018
027 0c8 07a 05b 03b 009 00c 009 008 007 008 048 0cb 009 068 019 008 0ca 2m8 038 038 03a 019 007 01c
049 039 0h8 0cb 027 029 027 0a9 04b 02a 027 038 0oc 00c 0d9 03c 069 067 06c 019 059 088 04c 0b7 0oc
07b 018 02a 0ca 057 02a 019 00a 02c 018 00c 00a 018 077 0xa 0ea 06c 02b 00c 07b 0b8 0i9 0b9 098 0ra
0ib 028 03b 08c 06c 0vc 0ba 09c 038 04b 01b 0a9 08c 048 07a 08a 02b 048 04a 059 018 19a 018 00a 06b
027 04a 018 059 07c 039 0ha 0ab 009 039 017 3ub 039 027 08a 00a 00a 0pa 027 018 1n8 00b 009 04a 0ub
03c 0a8 03b 058 10c 01a 018 028 009 00a 198 068 01b 0ac 038 03c 0ba 078 047 008 02c 07b 069 008 087
01c 01a 00a 018 018 05a 017 08a 009 04c 029 00b 02b 019 13b 099 018 00a 00a 0i9 01b 007 029 00a 03a
03b 08c 01a 05b 028 018 0c9 028 02a 0j9 0j9 09c 06a 05b 009 00c 067 049 06c 029 049 42c 008 048 1z8
018 00c 009 017 01a 0a9 03b 01a 039 02a 00b 04b 009 048 07a 018 2ya 027 0i8 038 029 009 0b9 067 04b
019 027 05c 00c 04b 008 0hb 0jc 07b 067 029 0w8 039 01c 03a 009 0b9 04c 07b 06a 00c 0jc 0cc 0v9 009
0ic 01c 07a 039 099 01c 2y8 03a 00c 017 02b 09b 00a 07b 0pb 00c 008 018 0tb 049 08c 05a 09a 009 008
00b 02a 00a 018 02a 0e8 01c 079 029 0k8 067 01b 0lb 078 039 01b 0b8 03b 00b 1k9 01a 009 0da 0ob 059
039 029 019 00c 049 028 058 097 079 00a 09c 0ab 009 00c 3za 0g9 0gb 02c 029 037 0hb 007 02b 00b 019
00a 067 089 03c 08c 0c7 0c9 0b8 00b 019 008 02a 00b 02a 0la 0ga 04c 11c 02c 02b 02a 04b 00c 03c 009
0va 01a 02a 009 0ea 008 008 4k9 0a8 007 02c 0ha 04b 0fb 057 07a 039 18b 2ia 02b 03a 01b 039 018 02a
0da 0b8 02b 027 009 067 04a 0cb 007 02b 0ec 099 0a9 01b 00a 068 00b 04b 01a 00b 0bc 1ia 079 04b 079
00a 03c 019 04b 0zb 02c 078 02b 0l7 0b9 0p9 1da 0f9 037 097 058 00a 078 0d8 0a7 0x8 008 057 03b 00a
03a 007 019 1u8 0ba 028 04b 1ea 07b 019 00b 00b 01b 029 019 009 028 029 008 06b 03b 019 058 058 008
019 04a 0xa 0a9 0va 009 02c 0w9 0u9 068 0ab 067 039 028 02b 0z7 09c 04c 009 67a 0jb 079 00a 008 067
007 039 0d8 03c 03c 028 0bc 0a7 059 05b 008 007 029 029 00b 019 098 029 00b 019 088 00c 02a 0a7 02a
019 01a 039 0rc 0ca 028 039 019 00a 009 037 05c 0zb 01c 02c 04c 079 00c 03a 00b 0ca 0cc 078 00a 008
008 018 01c 1za 019 009 0o8 04a 039 049 0oc 088 04b 0p9 07a 00b 09c 029 02b 0dc 028 048 03b 029 00b
008 098 068 06a 059 018 068 05b 00a 03c 00c 038 03a 008 028 087 038 06b 01b 139 03c 0n8 0h7 01c 05a
02b 0ca 0lc 077 029 02b 018 08c 018 0tb 018 00b 09a 007 00b 019 018 05b 0e9 03a 03a 2lb 038 02a 05a
03a 1z8 009 00c 2m9 008 008 0hc 039 089 0tc 03a 1d9 02a 0d9 1qc 03a 0y9 00b 029 02b 107 019 019 0va
027 03c 05b 038 018 078 068 01b 009 227 03c 049 01a 09b 08c 017 069 01b 028 039 049 14b 03b 017 009
00c 09a 04b 00b 08c 02a 0aa 057 01a 008 00a 027 099 00a 01b 0cc 01a 03a 03c 00b 069 04a 04c 0ga 037
058 00a 02b 007 03a 08a 049 00a 1ib 00c 00a 00a 018 0ab 01b 00a 01b 01c 0aa 0d8 09b 03a 059 01c 01a
028 017 0ac 058 0gb 07c 019 028 04a 027 058 0hb 017 02a 329 019 009 03b 047 0f9 02b 02a 00a 00b 05c
1lc 00c 00a 0j9 0f9 007 01a 078 058 03c 03a 028 078 0y8 00b 019 03a 019 01c 00c 048 00b 049 057 04a
04c 029 019 00c 01a 03b 029 029 01b 00a 029 007 01c 00c 008 019 02c 059 00b 009 00a 02a 049 039 01b
0b8 008 3fb 01b 038 04a 04a 049 299 059 028 03a 008 00c 019 02a 00b 07c 029 028 00a 049 028 109 008
058 089 05b 00c 00b 0l9 008 04a 009 07b 1z9 0qb 02c 038 01b 019 049 038 07b 0p9 028 04a 0da 069 00a
0hc 007 00a 0ba 078 09b 0ba 0hb 058 029 0p9 0nb 029 02a 0fa 097 079 008 01c 049 05b 00a 007 0ab 04b
038 00c 048 03b 04c 02a 19c 31b 15b 0lb 17b 00a 028 01b 009 0u8 13a 02c 019 08c 069 019 079 049 0u8
098 019 049 049 119 07c 1jb 007 03a 00b 09a 0a8 02a 079 00c 059 00a 00c 008 009 0ja 018 0c9 047 069
009 06b 09b 01c 1jc 02c 01c 068 0b8 00c 2ka 03a 029 00a 01a 00a 009 05c 01c 0g9 05a 009 019 069 04a
047 07c 028 07b 00a 0k9 0zb 04a 02c 02b 0a9 017 00b 037 03a 0ca 0wb 0n7 007 098 1e9 01a 02a 008 02b
00b 0q9 058 18c 007 0m8 0gb 04b 0eb 0kc 00c 00a 007 0wb 088 0w9 04a 01a 009 0ob 098 049 039 077 009
08c 038 0ea 06b 0aa 00a 0bb 00c 078 049 039 029 00b 04b 029 0s7 028 047 00a 0cb 0jc 1dc 00a 08b 027
0ac 089 0db 007 19a 0m8 09c 09c 05b 047 00b 08a 019 07a 078 047 008 03b 009 169 05b 06b 059 05a 08c
02a 08b 0d8 01b 0q8 02b 059 049 06c 029 059 0m9 067 00a 009 0c8 019 02a 07b 038 05c 0va 039 2hc 008
0bb 01a 1qa 059 14c 018 029 049 0ub 048 0ca 0la 058 03b 05b 02c 047 078 0a9 01a 09b 039 0p9 019 008
0n8 0aa 03c 00c 049 02a 04a 028 01a 2xc 03b 039 09b 00c 009 02b 019 08a 039 027 148 097 0b9 019 0o8
00b 027 037 02b 00c 029 03b 027 03a 04c 098 0ab 00a 039 01c 00c 009 0e8 057 028 0dc 01c 029 068 019
07b 0l9 019 077 018 029 039 0ca 02c 01b 02a 068 0u9 07a 01a 0gb 138 0ba 10b 009 02b 039 01a 058 05a
00c 008 01a 0fc 059 02c 0k9 0fc 02a 00c 0l9 02b 079 007 08b 029 0k8 069 0e8 008 03a 03c 029 01a 05a
01c 1cc 009 089 039 059 02a 08c 008 0m9 01c 037 049 08b 039 029 009 058 04b 008 0bb 019 06b 018 09a
01a 01b 00a 038 027 1ec 079 059 04b 05a 01a 16a 07c 0w8 078 0a9 0l7 029 30c 05a 00a 00c 03c 03a 0bc
079 00a 039 048 03b 018 05b 048 02c 0ea 059 06a 02a 1h9 01a 017 03a 028 06b 00a 007 029 01a 047 028
038 0oc 018 02a 00a 02a 00b 0ea 019 029 00a 008 0a9 087 0cb 00a 019 01c 009 038 00a 009 02a 028 00a
038 007 01b 099 02c 0ec 028 0z7 03c 04b 1l9 01a 02b 1vb 0d9 088 038 039 02b 048 03c 02c 078 0ea 06a
077 008 009 148 018 078 08c 0s9 09c 04b 039 018 1tc 019 027 008 0hc 018 00a 03b 00b 087 01b 02a 03a
078 018 0ac 018 01c 03c 029 03b 029 01a 069 03c 0fa 01b 039 00a 00a 04c 03b 02a 048 008 03b 049 049
039 009 02c 0ib 00b 02b 089 00a 00a 00a 0a8 03c 1z7 0fa 06b 0ha 01c 0r9 018 087 0z8 0ab 04c 029 01a
04a 01b 068 008 00a 07a 00c 0vc 047 03c 0lc 22a 1pb 02c 03a 00b 019 057 077 019 028 06b 0fb 00b 0ia
03c 0ib 039 1bb 02a 01b 0u9 07b 01a 0ac 00a 0aa 058 00a 00a 02b 01b 037 03c 01c 079 019 029 039 06a
058 03b 008 077 018 04a 009 00c 078 05c 05c 01c 007 2j8 0cc 02a 08c 02b 058 0cb 089 02a 008 00b 04b
017 02a 1f8 01a 058 05b 067 08c 00a 03c 068 048 1a8 03b 029 01c 0ma 0g9 05a 088 0ga 019 00a 057 0q8
049 00a 03b 00a 04a 0m8 049 038 078 00a 01a 029 008 1ea 0nb 059 0fa 03c 2g9 079 078 01c 02a 01a 05a
028 048 019 01c 068 03b 06a 049 0jb 087 0i9 008 0h9 03c 02c 0a7 0ac 159 01c 00b 01a 01c 268 0eb 01c
06c 08a 02b 07c 067 08a 1ja 047 04a 05c 008 09b 00a 16b 00b 0wa 01b 00a 01a 008 04c 009 0la 037 02a
0a8 0lc 029 018 01b 01c 028 09a 008 0b9 019 04c 009 048 01a 018 009 069 02c 01b 0t9 01a 06c 0k8 03b
008 158 00a 03c 039 017 01c 039 049 019 069 0jc 01b 02b 018 00b 009 0ba 158 0c8 039 09a 0a7 069 1bb
0ia 009 08a 049 0za 007 008 2n9 058 0cc 0b9 00c 047 0n7 038 0wc 008 078 02b 038 059 029 01c 05a 008
038 00b 1ub 019 067 037 019 08c 017 0kc 057 01b 0fb 00a 02b 0c9 0m9 0lb 09c 049 009 029 00a 07c 07a
007 03a 00b 058 01c 07b 0bc 0wa 0bc 00a 008 049 009 009 00a 1vb 019 027 01a 00b 00c 0yb 00a 00b 009
019 029 00a 0dc 08b 008 038 048 088 019 017 13b 0ba 018 028 01c 01a 0n9 00c 04b 019 00a 00a 2u8 058
0ka 018 028 05a 01a 07a 008 00a 019 01b 05c 009 038 027 01a 009 009 0v9 0ba 008 06a 00a 0n8 069 009
008 078 039 3rb 02a 09a 02c 018 06a 008 03b 019 0a8 01a 0f8 009 029 059 01a 009 00a 02c 048 02a 1zb
00b 04b 018 01a 00b 03c 03b 098 0m8 049 02b 038 01c 079 0ec 019 049 01a 0m9 008 009 039 00b 03a 018
089 00b 00b 03b 019 01a 2vc 058 0c7 0m8 08c 0g8 0j8 07a 0o8 01a 0yb 00b 01c 069 3cb 0aa 027 06c 0i8
0l8 00a 0ec 02b 05b 039 00b 01c 099 00c 079 04c 019 067 038 049 00b 389 008 0ta 01b 007 019 0a8 09b
038 028 02b 039 018 057 019 05b 038 03a 0c8 07b 03c 01c 039 0ka 03b 03c 06a 0na 0i8 06b 00b 047 3b9
009 017 0h7 05c 05c 06a 2b9 059 03a 008 019 02a 069 008 0vc 019 0g7 00b 02b 0ea 03a 01c 06a 017 008
00a 019 119 019 09b 0nc 019 0k9 05c 05c 02a 039 02b 01a 00a 059 008 0fa 029 0c8 3k8 029 0la 00a 0i9
05a 06c 008 03b 0bb 02c 048 039 247 019 0b8 0e7 15b 057 02b 0e8 029 0j8 058 00a 02a 01a 0wb 039 037
02c 019 0d7 0bc 039 007 039 038 0a9 00a 06a 018 01a 00b 029 009 01a 00b 05b 007 259 0rc 01c 059 018
01c 017 06a 07c 01c 02c 01a 029 029 01b 0ma 02c 0c8 00b 019 00c 01c 03a 029 03a 00a 00b 03c 038 1l9
0ca 027 00a 1b9 028 019 01c 008 0fc 008 057 09b 00a 02b 01b 01c 08b 007 04c 01a 04a 02b 08a 01c 008
059 007 00a 008 089 00a 009 02a 0cb 00a 05a 07b 00c 1va 01b 03c 009 00c 2sb 1e8 019 009 009 1jc 027
01a 0k7 089 0dc 039 018 01a 6d8 0lb 038 00b 048 019 018 09c 048 03b 029 018 0fb 027 06b 03a 019 059
049 019 04a 009 06a 03a 00c 05c 02b 028 00c 008 017 049 0a9 008 1qc 0i8 01b 059 2d7 00a 0ib 009 068
049 00c 018 02b 04c 008 04b 0w7 02a 03c 018 047 019 038 007 01c 068 02b 0na 01a 008 0fb 04c 087 09b
00c 009 1m9 039 007 087 038 068 009 0jb 00a 01c 01c 03c 01a 02b 018 029 0cc 01a 07a 03c 05a 029 03a
089 017 00b 029 087 07c 058 039 038 018 008 00a 038 04a 0q9 068 009 049 0rc 05a 1ba 029 037 0bb 01c
039 018 03a 03c 0ja 068 019 059 039 009 008 0bb 01a 038 038 06b 3da 01a 1b7 03b 0o9 08a 00a 00c 077
088 01a 01c 028 05a 007 00a 0da 00b 06c 02a 08b 02b 0m8 029 06a 0b8 049 159 0e9 01c 00c 018 00b 0db
069 039 00b 0l8 187 018 009 009 04b 03b 01b 0ab 007 07a 0kc 037 0ac 1p7 039 0ac 01a 029 0xa 0r9 089
05b 008 00a 087 01a 03c 009 02a 0ac 00b 009 00b 067 008 03a 00a 059 03a 00c 0l7 1cb 02b 04c 069 028
009 069 158 03b 02c 00a 00a 009 02a 0ab 01a 01b 07c 2n9 058 00b 0f8 00b 02a 00c 009 01c 08a 02a 01a
048 0u9 049 017 017 009 1e8 03a 00c 00b 079 077 0ca 05a 038 1ka 028 03c 05c 00a 0u8 01a 0a9 01b 09b
098 03b 017 018 019 09c 00b 1pb 048 4d9 0d9 0a9 058 0fa 009 009 029 00b 0cc 01a 01b 079 01c 078 03a
019 019 00a 00c 008 069 0b9 0ba 009 02b 00b 099 00b 02a 028 08c 018 038 059 01b 05a 019 01a 02a 06a
07b 019 089 118 008 0ab 08b 08a 0b7 09b 01b 0a8 009 03b 02a 17a 058 009 0b8 009 039 01a 04a 038 0b7
038 017 03c 00c 00b 01c 099 008 0a8 00a 228 01b 1g9 02a 0ma 008 03b 00c 048 078 0ca 018 03b 10b 01a
0f7 007 0da 06b 029 02b 03c 029 01a 03a 03b 0e7 01b 01a 029 078 038 01b 13b 05b 00a 029 00c 02c 01a
0la 02a 06a 029 018 01b 23b 0b9 00c 02a 01a 0da 007 00a 0ac 128 0aa 02b 09a 02b 0a7 138 019 0yb 058
038 079 018 04c 079 06c 00a 0a7 01a 0b9 00a 00a 05b 007 0fa 0wa 019 0ac 007 02a 01c 0sb 02c 03a 0p8
057 088 0hc 0m7 0s9 028 04b 097 06b 019 01c 017 0aa 057 0h8 04b 017 03b 05c 007 027 007 028 01a 0d9
018 1z8 058 017 00b 1jc 009 00a 009 0i7 028 108 0l8 0cb 04b 039 02b 019 07a 05a 008 0d8 01a 01c 00b
029 028 0ac 097 03c 01c 058 038 02b 0p9 0a9 459 018 009 099 07a 007 038 019 2i7 1a8 00a 01c 039 04a
04c 00b 01c 07a 067 03a 028 03c 01b 04b 06b 007 029 00a 009 1wb 02c 03a 037 02a 0cb 08a 00c 048 0fb
078 01c 03a 02a 04c 04c 07b 06c 01b 008 067 05a 008 0mc 009 01b 02a 088 059 01b 01c 00a 07a 00a 0e9
018 079 1b9 038 03a 0a9 07b 02b 01c 027 018 0pa 2p9 02c 00a 0gb 04b 00b 01c 06c 08a 02b 00c 007 088
01c 019 00a 018 047 008 088 028 01c 09b 00a 029 03a 0w8 04b 1a8 03b 008 1mb 03c 019 049 00b 059 00a
038 0i9 0b9 00b 05a 05c 049 03b 009 01b 029 01c 028 0aa 02a 03a 12b 008 008 017 0a8 059 0j7 007 048
088 039 0bb 01c 078 008 037 06a 037 00b 099 059 068 019 0ic 018 008 0d9 0q9 049 07c 079 01c 04b 00b
077 02c 03b 03b 00c 0da 1l8 05c 27b 00a 08a 0jb 0ga 0m7 039 03b 03b 008 02b 019 09c 07b 009 06c 009
01a 038 017 069 0b9 008 159 0b8 059 078 00b 0ia 039 0c7 028 0vb 0bb 03a 00a 06b 0ab 04b 0ea 01b 01c
00b 00a 07c 038 04a 0d8 02b 0e7 008 00a 017 20a 00c 0b9 00a 078 039 008 019 01a 0a7 0h9 078 018 01a
077 02a 04c 0f9 05b 08b 02c 048 01b 01a 028 01b 01b 2ib 018 088 04a 1nb 00b 06b 00c 00c 0uc 07c 009
1gc 008 0b8 01a 07b 01a 039 038 01a 019 01c 08c 01a 00a 00b 017 00b 08b 00b 00b 05b 07c 04c 079 007
01b 0a9 009 03c 01a 0gb 009 058 049 03c 00a 05b 0bc 00a 01a 049 02a 149 049 0da 01b 01a 03b 039 008
067 039 1t8 2ra 058 058 0ca 039 038 00a 08b 007 017 019 028 01b 0v8 039 019 037 038 05a 179 01a 009
00c 007 04a 007 019 0c7 058 077 0a8 009 01a 027 00b 04b 05b 07a 05c 0s8 0jb 01b 07a 1xa 06c 0b9 02a
08b 077 07a 01a 05a 05a 1d7 019 01b 0k9 01a 03a 00b 03b 008 04a 00c 00b 04c 059 00b 029 008 00a 039
0ab 02b 008 008 007 0db 039 39a 00b 0bb 007 019 05a 0f9 019 039 03b 007 048 029 07a 029 04c 3o9 05a
088 008 02c 0d9 03c 0c9 06b 01b 00b 038 049 02c 1f9 077 00c 0a9 068 01c 029 0ac 0bc 3mc 007 02c 0mb
0aa 027 00b 0g8 01a 037 00b 04c 04a 00c 029 0ac 0kc 029 009 02c 0mc 008 0c9 00c 04a 14c 00a 09a 0c8
04c 01c 0nb 068 0xb 039 02b 0c7 07b 009 01b 099 057 018 0hc 017 029 029 019 00b 009 059 04b 027 028
018 04b 07a 029 04a 07a 04a 07c 0gc 04b 02a 0oa 06c 088 087 068 0aa 01b 00c 1c8 027 03b 05a 027 039
01a 039 018 0gb 017 01a 0ec 068 009 029 019 07c 027 028 157 04a 00a 0f9 028 06c 0h7 007 0a8 02a 01a
01a 01c 23a 00a 018 0c8 0cb 08c 068 0va 04b 00b 018 00c 019 009 019 09b 039 069 0hb 00c 0l7 029 0ea
008 06c 05c 03a 03a 008 1lc 017 2l9 009 009 00b 06c 01a 0x9 20c 188 029 189 0lb 0d9 039 0ba 0cc 03c
028 03b 0ha 028 018 04c 00b 0o8 01c 059 01c 048 1p9 089 009 01a 099 00c 06b 0c9 008 06c 1mc 1dc 049
03a 009 0y8 0ma 04b 017 048 0tb 018 10b 079 12c 009 05b 008 0a7 048 008 0cb 07b 02c 039 02c 06a 00b
049 01a 029 08a 019 0c7 04a 0f7 02a 05b 0d8 008 03c 04a 09a 00c 1hc 018 0ca 00b 048 0fc 089 029 01c
01a 00b 01a 018 009 0pc 0ca 01b 037 009 00c 02a 0bb 03a 049 079 009 018 079 039 1f9 00a 037 0bc 1eb
03c 0m9 01b 00a 0hc 05c 01a 038 0a9 00a 0ba 038 0a7 009 059 04a 03a 0z8 029 058 029 0vb 019 019 018
01c 0ob 01a 00c 00b 09c 00b 0va 0t9 02b 009 00a 3b8 00a 027 00b 038 04c 019 01c 089 00a 07a 00c 01a
05a 04b 048 04b 01a 019 009 01b 0k8 0a9 2a8 01c 0xc 0ma 02a 06c 088 01c 009 00c 02a 02a 007 0la 06c
01a 007 00a 048 019 148 048 00c 048 04b 02a 028 0p9 009 00c 048 01a 079 04b 008 01a 0vb 00c 028 058
02a 2da 0ab 018 0a8 05b 0da 00b 0ic 0gc 00a 0cc 2g8 01b 018 03a 02a 019 019 03b 0nc 00a 02c 088 00c
0fc 049 018 02b 02b 05a 0va 017 048 00a 06a 018 2ga 05a 018 017 04a 04a 02a 34a 05a 017 01b 0sb 02b
018 03c 02c 0rb 04c 0ic 0d9 048 007 00a 027 08b 03c 008 00b 07b 01a 2la 039 02c 02a 0sc 009 009 098
018 049 009 1nb 0r9 0kc 0d8 2ea 028 03b 03a 3gc 01c 0nc 19a 02a 0f7 00b 0d8 029 1p7 00a 069 02c 039
019 027 01b 0h8 0bc 03b 0cc 03b 069 02b 008 00c 077 01b 04b 15a 09c 1ua 039 009 059 007 1yb 2gc 00a
07b 03b 028 05b 02c 028 0aa 02a 02b 097 01c 00a 0gc 018 0c7 09b 03c 009 06a 04a 047 029 00b 1hb 059
099 009 0a8 01a 0q9 04a 05c 0la 018 018 00a 01a 088 0d8 047 008 0f8 097 00a 00c 019 0i8 08c 008 01a
09a 008 099 019 00c 0n9 04a 0n8 01c 00c 039 099 018 059 0p8 06a 01a 01b 037 05c 039 01a 009 02c 018
01b 048 02b 01a 00a 04b 017 009 04c 14b 029 099 058 03a 01a 0ma 0cc 05a 029 019 08c 1tc 019 06b 029
069 007 029 0ha 02a 1zb 06a 05c 037 01a 05b 06c 0hb 0ja 01a 007 048 0jc 047 0y9 04a 0fb 01a 06b 0fa
049 019 01a 008 0ec 029 03b 039 008 049 049 029 00b 059 048 099 0fa 019 01c 08a 09b 06a 019 01a 048
029 01b 0ea 019 00c 068 0xa 07c 00b 08a 07b 06a 00b 01a 0vb 0ua 049 00a 07b 00b 00b 017 05c 009 01c
038 0d8 01b 1oa 058 00b 087 00b 00a 0l8 14c 029 1zc 007 029 049 017 05c 028 018 03c 0pc 029 02c 03a
0aa 018 00b 01a 02a 058 02b 068 009 018 0a9 06a 02b 00a 148 087 009 35b 038 01c 02a 027 007 039 047
017 05a 1nc 0ma 039 02b 008 01a 019 03b 00a 04a 03b 01b 08b 0ka 01b 019 0j8 0d8 03c 0da 138 06b 019
0d8 0aa 018 0db 099 008 009 00c 019 048 00c 02c 0d8 00b 03c 00b 0f7 079 068 099 00b 03c 07a 01a 02c
06a 068 00a 049 01a 0k9 02c 1mc 007 03a 0aa 049 05b 00a 09c 088 00b 059 0nc 0r9 1uc 038 1aa 0k7 058
00a 0ac 05b 02a 008 008 01b 008 029 01b 04b 00b 02a 0y9 00c 0db 0c7 01b 007 01a 01b 01c 007 007 047
0aa 01a 01b 0da 02b 04b 008 049 0b8 038 047 027 00a 00b 019 07b 049 007 0e9 018 029 109 00b 02a 05a
039 02b 007 039 00b 00c 008 07a 007 00c 01a 039 009 04a 098 07b 0na 028 05b 037 059 008 029 00b 039
0cc 019 128 058 02c 01a 00b 128 019 0d7 058 0ib 008 01c 00a 09b 008 049 028 00a 049 019 04b 089 009
048 048 04b 027 008 0oa 01a 03a 008 00b 03c 0cc 01c 05c 0hc 09c 07a 0e9 168 02a 039 0s7 057 04b 0zc
079 00b 07b 0aa 019 0eb 04b 0db 009 108 2k9 01c 04a 0d8 01b 019 199 04b 04b 009 04a 008 088 009 019
07b 00a 02c 037 039 049 0b9 098 027 01c 029 008 00c 00b 03c 058 009 028 0ha 02a 007 03b 0ec 027 0la
01b 089 03a 038 00b 0b8 0ec 0k8 098 0hb 03a 0hb 05a 0u7 009 0cb 0tb 0g8 028 02c 06a 057 00a 018 1wa
03a 039 649 00a 03a 008 047 04c 04b 048 038 03a 03c 057 029 0b8 0r9 01a 0mb 048 1xa 02c 2qa 059 06a
0ab 08b 1xc 089 00a 01a 048 00a 02b 009 009 0a7 00b 079 018 08c 1oc 039 009 198 00a 079 01a 0a9 03b
018 0c8 037 039 04a 24b 008 01b 00b 007 058 09b 00c 007 01c 06c 00c 008 059 2sa 107 04b 02b 09c 049
00c 00a 00a 00b 007 0a9 06b 009 00b 02b 06b 08b 03a 049 02b 009 01b 0gb 00b 07b 00b 0q7 0kc 0c9 027
2ra 04a 19b 038 019 0ac 007 08b 04b 007 03b 09c 02b 09c 05b 008 02c 029 00a 0aa 067 00c 00b 01a 06c
07b 00c 028 04a 008 008 01b 02b 08c 029 32c 06a 05b 0ha 01a 009 0u7 01c 04a 17a 028 059 018 0d9 02a
02b 00b 02a 00c 0a9 089 00c 038 0a9 01c 069 04b 1r9 039 08a 059 1ca 05a 039 0ka 0a9 058 01b 1a8 0cc
059 048 009 00b 0g7 2ac 0aa 02b 028 04a 018 018 01c 018 01a 03b 0bb 03c 10b 04c 2x8 3n8 03c 0ha 0ha
0ab 02a 029 0za 03b 00b 09a 0jb 00b 05b 03a 0h9 007 1xc 019 03b 017 019 01a 017 04b 008 008 018 04c
06c 029 0m8 0jc 06b 0z7 04b 038 0dc 008 1ec 009 00b 038 02c 0qc 0z7 038 039 059 05b 079 058 01a 018
00a 017 05a 04b 0d9 0a8 007 0a9 0j8 048 00c 0h8 008 00a 3qa 017 00c 009 019 529 019 009 009 118 049
007 05b 069 009 01a 019 2bc 00a 089 017 04a 008 008 069 009 048 027 028 02c 018 0bc 0ga 01b 099 089
0h7 08c 02b 029 019 019 01b 018 03b 039 00c 03a 028 017 028 058 019 047 03b 028 0ja 078 018 039 07c
0ga 0d8 1da 017 00b 0q8 069 01b 00c 04a 047 039 03c 01a 08c 00c 02b 00c 03c 01b 00b 097 089 07a 047
009 04a 0m8 009 10b 029 00a 078 009 03a 01a 058 07b 06c 019 099 059 0e9 06a 059 069 019 02b 2c8 0e7
02b 0aa 02b 05b 0eb 088 088 06c 007 009 008 009 00c 04a 018 049 0ec 00c 049 0f7 0fa 00b 039 028 037
0f9 02b 039 02c 039 0na 0ub 008 059 048 069 028 07b 029 06a 019 03b 009 09c 05a 09a 028 04c 02c 038
0ba 029 0aa 07a 01a 019 0nb 01a 0a8 04a 018 039 0bb 007 027 08a 0jb 03a 00a 04c 00b 069 00a 1d8 03a
03a 0a8 01c 03a 078 03c 059 009 029 00a 097 0ub 00a 077 05b 02a 02a 009 03c 02a 009 017 05a 027 088
07b 009 00c 048 01a 017 038 079 008 039 02b 0mb 05a 04c 049 048 3ac 16a 009 02a 058 039 039 09a 029
008 0a9 00c 039 019 0aa 00b 1dc 0ha 01b 028 03b 02c 037 08a 058 059 00a 099 019 05a 02c 019 019 08b
079 009 047 088 03a 02a 059 077 027 01b 02b 04b 11c 018 019 069 0ga 06a 1h9 017 028 02b 02a 00b 039
01b 09c 068 04b 049 009 05b 039 05a 077 0e8 007 07b 019 059 0aa 099 00a 007 028 0tb 07c 029 00a 09a
01a 05a 06c 01a 0u9 049 07c 029 009 018 07b 0ic 03c 02a 049 00c 068 05b 03b 039 02c 099 01b 059 00a
008 04b 058 16a 069 05b 008 118 009 06c 038 089 04a 00b 027 009 0ec 029 0nc 009 0pa 00c 0va 0g7 008
04c 038 0d8 05a 068 01a 1qc 047 02b 018 01c 098 0kb 029 039 068 009 0d7 00b 0mb 028 15c 00c 0da 008
007 038 02a 049 098 058 089 029 1jc 019 0ca 047 05a 0e8 08a 007 03a 00c 1a9 028 357 07b 029 189 028
04a 0eb 0a7 0ca 00b 00b 1ja 0c9 03a 018 01c 007 0ba 06a 00a 01b 15a 04b 01b 088 01a 018 00a 029 0f9
07b 04a 00a 009 0c8 049 138 069 027 02b 059 0oa 1e9 09a 009 1ea 0ga 01b 0k8 008 03c 0hb 057 009 1u8
07c 03a 03a 018 077 05a 01a 089 0pc 12a 028 048 03a 1aa 02b 0c8 02c 01b 0e9 019 02a 02c 08c 05c 0a8
02a 018 009 02a 05a 02c 018 05a 018 017 06c 00a 1ea 07b 05b 01a 068 009 20b 038 03c 02b 1ob 0gc 049
0k9 02b 0za 3p7 009 028 037 078 0d9 009 368 0ac 01a 0sa 06b 0l8 00c 00c 1c8 018 0hc 04a 00a 03c 0e7
06a 047 019 02a 039 019 01a 0z7 00b 0ab 029 068 118 039 059 0bb 02c 00c 00c 008 02a 027 008 028 05c
0a9 00b 069 04b 03c 018 029 0a9 00a 037 008 08a 008 01b 0eb 019 03b 009 00b 068 1va 1s7 14a 019 01a
099 1w8 00a 01c 0fb 01a 00a 039 0pc 0fa 03c 009 0eb 2ma 0sa 048 019 0o7 019 05b 02c 00b 048 0p8 03c
28a 067 039 02c 02c 05a 01b 067 008 018 0d8 01b 0nb 0h8 04b 00a 0g9 03c 04a 0t9 019 08b 0f9 008 0h9
06a 14b 0bb 08a 009 07a 06c 04a 05a 018 02b 0da 019 17b 018 008 06a 1l7 03c 06a 02b 03a 0gc 01a 02b
049 009 05b 03c 0l7 0h8 009 058 0p8 018 05a 007 1pa 008 029 00a 05a 00b 059 019 009 00c 018 02a 028
1a9 049 038 0b8 01c 00c 009 009 01c 06c 049 0lb 028 0n9 039 029 02a 0ba 029 02c 038 00a 049 018 04a
068 2cc 017 01c 00a 019 0p9 098 038 02a 08a 08c 058 02c 007 3l9 01c 0uc 1ea 079 088 00a 009 03c 009
05a 03a 009 02a 01c 01c 1mb 03a 03c 019 048 048 058 2d7 047 02b 02a 1t9 04b 05b 04a 01c 00a 018 03a
0s7 02b 029 018 01b 0ja 047 068 047 00a 03c 00a 02a 1va 03a 0kc 03b 0vc 029 008 04a 04b 06a 05a 0wb
059 1sc 029 00a 0h9 008 009 0ab 03b 03b 02b 009 0n7 019 01c 0ma 01b 00b 1fa 01a 04b 008 0kc 0c7 03b
0rc 05b 018 018 038 09b 048 008 04a 00b 00b 01c 07b 019 0d9 06b 0i8 00c 0jb 02c 05c 01a 07c 1d8 0f8
02c 05a 02a 029 0ta 04b 018 07b 0ra 04c 0ba 0b8 00a 04b 059 0x9 019 019 01b 029 05b 0d8 0h8 06c 019
00c 00a 048 02b 0wa 02a 077 04c 008 018 08b 01a 02c 009 01a 03a 01a 018 009 02c 06a 0t9 00a 008 00c
048 0ma 03a 088 00a 03c 00c 067 0cb 05b 04b 00b 01a 038 018 028 048 0dc 007 019 05b 078 009 038 02a
27c 009 048 009 009 09b 018 087 019 008 0s9 018 048 00b 00a 00a 008 01a 02a 079 02b 0kc 029 098 008
03c 08a 019 0d9 2sb 0b9 02a 009 099 05b 0eb 028 0tb 08a 0d8 019 03c 00c 20a 01b 0g9 008 019 0a8 039
008 028 0la 00a 047 0e9 009 02b 018 009 019 01c 1pa 027 00b 078 0o7 06c 028 008 018 08c 0ec 008 009
009 0e8 0bc 06c 08c 049 018 079 01a 33a 0h7 02b 02c 028 01b 018 0fb 00a 028 0fb 02b 07c 0cc 0g9 039
007 01b 007 01b 00c 04a 1vc 08b 069 00b 0mb 00b 009 008 00a 0ea 0nb 00b 00b 0n9 02c 039 008 019 0fb
03c 029 029 04a 1fa 049 00c 09a 018 058 03b 0ic 00b 00a 029 02a 00a 067 079 078 008 027 00a 01c 0ca
03b 1lb 009 018 00a 048 007 0ac 2vc 04c 018 0m9 009 0bb 2d8 05b 00a 0aa 07a 009 0uc 08a 05c 0r9 009
008 019 027 02a 0xc 008 039 0hb 1j8 00b 349 01c 158 01b 00b 008 0ya 00a 089 088 02a 029 02a 0g9 09b
02a 0ba 00a 029 00a 179 0ba 00b 00c 02a 0fc 02c 008 0e8 048 02b 048 06b 08c 08c 049 03c 007 0ia 00a
03c 038 0ac 009 009 08a 018 0p9 019 01b 009 0ac 00a 029 059 01a 04a 058 01c 028 019 068 018 00b 07b
0pb 00c 00b 03a 07a 0ab 03b 00b 0b7 079 01c 038 00a 04a 099 029 009 008 03b 059 01c 059 009 02c 0d9
059 03c 08a 037 02b 0a8 097 009 05a 1jc 0qc 08c 038 04b 0k8 0s8 0ac 0ab 018 028 05b 058 0aa 01c 07b
078 077 04c 0cc 02c 0m9 048 04c 02c 079 07c 0oc 0ub 03b 099 04a 03c 0g7 06a 0oa 0a9 09a 018 018 019
09c 04b 029 00b 0hc 01b 0z8 2l9 068 028 03a 038 107 4f8 029 009 00c 008 01a 0b9 01c 0pc 009 018 03b
01c 068 02a 1ja 08b 04b 018 07c 04c 018 009 059 009 0b9 0f9 06a 02b 05c 01b 05c 029 069 048 03a 018
06c 06a 07a 038 03b 028 04a 00c 009 01b 1bb 049 268 099 03c 049 088 069 038 0kb 06b 02a 047 049 098
0ob 017 008 02a 00a 0b9 00c 01a 018 04b 00c 007 007 00a 008 05b 05a 047 047 017 0d9 05a 00b 01c 049
0hb 0l9 0h9 009 07b 0f9 05a 009 009 089 0f8 028 01c 009 069 00c 0c8 0c8 019 03a 0i8 039 0d9 087 0zc
047 0f7 059 00c 018 04a 078 017 01a 0a7 01b 02a 038 059 02b 02a 1bc 087 037 06b 1ub 008 00a 019 00a
04b 08c 0b7 079 029 05a 069 037 02a 039 01b 087 0lc 007 0b7 01c 00c 02b 038 00b 07c 00a 018 038 00a
007 018 00b 087 00c 0b8 048 027 058 08c 0o8 068 00b 04b 068 0oa 00b 05a 01a 267 129 07c 03a 058 03c
07a 00b 0r7 1la 02c 0ta 08a 0gc 02a 0f8 009 068 008 029 00c 3aa 00a 018 02b 017 03a 029 04c 049 03a
048 0sb 05a 06a 007 0la 1cb 20c 028 029 01a 00a 1a7 00c 04a 018 01a 009 0fb 01c 00b 09a 019 0q9 00a
00c 067 00b 46c 007 01a 00c 12c 009 019 047 00c 00a 05a 039 05c 078 299 0v8 049 05a 0y8 02b 008 019
03b 06c 05b 00a 0y9 009 0g9 02a 018 04b 059 04b 07c 019 2bb 00b 07c 2ic 008 06b 027 08a 078 02a 05a
018 02b 009 019 07a 039 00b 02b 038 0da 019 08c 068 038 07a 07a 0lb 0jb 02b 1b8 0jb 037 027 02b 00c
01a 059 028 019 06c 007 06b 02c 08a 0a9 03b 058 01b 009 01b 00a 017 079 00a 018 018 02a 009 02a 038
02a 1i8 05c 03b 02a 03b 1da 049 01b 02a 019 04c 17a 039 51b 05c 028 03c 0cc 028 02a 0ea 099 018 009
03a 057 04a 009 04b 057 07c 028 0hc 01b 15a 0aa 00a 09a 0ec 05a 0kc 08c 00a 0mb 04c 02a 02b 03a 08b
03c 0xc 058 077 01c 028 0bc 05c 00a 01a 02c 018 008 01c 058 079 0o7 049 02a 07c 029 028 03a 00b 04c
02b 079 048 0ic 06a 01b 049 0d9 089 04c 069 0pc 048 3r9 01a 0d8 01b 008 0la 05a 038 058 01c 01c 02a
0o9 03c 03a 0jb 009 00c 02b 009 0u9 058 03b 00b 038 09b 01a 05b 007 00a 00c 01a 02b 057 069 019 03b
0ta 0oa 05a 019 08a 019 0b9 01b 06a 009 1cb 028 00c 019 06c 21c 058 019 02a 04c 09b 009 027 058 0j9
0g7 00b 077 057 059 089 06c 00a 009 028 05b 0d9 08c 038 00c 047 01c 03a 09c 01a 08a 00b 0c9 0d8 058
029 019 009 088 1sa 03c 0ga 027 01c 007 01a 01b 019 077 019 00a 01a 2xb 058 037 057 03a 007 008 09a
039 02b 0fa 3a9 0d9 04c 029 0ha 1k8 06a 069 079 03a 04b 048 0ga 0rb 027 01a 0x9 05a 04b 0p9 01a 2cc
0t7 029 01a 04c 01a 01a 027 039 01b 018 008 2oa 0w9 029 01a 0vb 05b 01c 01a 0p9 047 05a 028 01c 01c
039 007 15b 0lb 029 01a 01a 0b7 099 009 0g9 068 0q9 037 06c 05c 0db 008 05b 03a 009 097 05a 0ob 0ab
038 07b 07a 039 01a 018 039 0fa 04c 009 02a 05b 0vb 039 0k7 00c 02c 0lb 01a 028 088 00b 019 049 0k9
06a 0gc 038 039 049 1ea 01a 059 00a 007 009 0cc 03a 03a 01a 0x8 029 11c 047 03b 009 018 0hb 02c 00a
0k9 009 09c 019 048 2f7 01c 02a 04a 04b 0mc 02b 05b 039 02a 048 0p8 0gc 01a 028 007 00b 01a 02b 0hb
03a 057 197 00a 02a 06c 01a 0e8 3c8 01a 01b 008 06a 02c 09b 0w8 018 009 008 01a 01c 07a 06b 087 107
038 0o9 01b 07c 01b 069 018 04a 058 01b 028 00c 068 009 02b 01c 039 07a 069 01a 04a 059 018 029 01a
04c 0a9 0l8 03a 0e8 0hb 02c 029 02a 039 0q8 047 047 05b 00a 039 01b 05c 0nc 03a 0g8 00c 00a 0v9 009
01b 01c 0ba 03c 02c 048 3ka 019 00b 019 03b 0m8 00b 038 067 009 3bb 05a 018 00a 039 05a 04c 02c 047
078 01c 017 02a 02a 069 028 00b 039 017 037 00a 059 0yb 007 00a 029 018 059 029 009 0ca 0e9 1ha 3la
029 079 008 01b 07b 0xa 0c9 07b 039 02b 03a 02a 069 019 0cc 01b 017 029 028 07b 00a 07c 4qa 0c9 0nb
027 019 00b 01a 077 0k8 019 00a 007 03b 07b 049 03a 00c 06a 0ic 2h8 00a 01c 05b 019 059 008 03b 0fa
0ib 07a 009 00b 039 007 14a 0a7 009 007 0a8 019 007 058 067 009 2i8 009 027 16c 0a9 02a 06b 01c 057
0a8 008 03b 057 08c 08c 008 039 00a 008 1nb 09b 02c 038 067 00b 009 10b 048 08c 1q8 0z8 0f7 099 05a
01a 03c 00b 06a 029 0ta 0gb 038 008 019 048 03b 00c 08b 0c9 00a 007 00b 08a 027 00a 00b 039 05a 08a
1p7 03a 049 017 0fb 019 078 01b 01b 059 0gb 0a8 078 008 0lc 0k9 019 028 01c 019 0d7 009 01b 04a 02b
1w9 00a 0ba 03a 0fc 02b 0cc 06c 03a 007 00a 02c 038 0h8 019 2xb 018 0hb 01a 019 04a 017 01a 229 00b
1tb 0i9 03c 049 0w8 017 00a 21c 02a 0ac 0b7 047 00b 0aa 029 04c 00a 05c 00c 029 058 00b 047 0c8 1f8
009 1a8 02a 02a 018 04a 027 04b 02a 00b 00b 07b 028 039 06b 079 01c 00c 0d8 0aa 02c 1yb 08a 0e7 008
089 06c 01b 02a 03a 029 00a 069 02b 029 008 058 008 02b 0kb 007 03a 019 00a 0aa 019 059 037 02c 039
199 017 039 02c 017 05a 08b 04b 078 0n8 01a 039 05b 009 1k9 02b 068 3r8 0x9 06a 019 12a 0jc 009 0db
029 088 07b 03b 059 028 007 028 047 0e8 02b 09c 049 047 008 02b 09a 0yc 018 059 03c 008 00b 019 039
009 0b7 038 007 0d9 0aa 0ia 0p7 02a 0ia 02a 018 00b 03b 0fa 02a 02a 00c 168 08a 019 007 0b9 04c 038
007 009 018 01b 02a 0s7 009 0hc 028 01b 038 04a 1oc 1bb 00b 01a 039 009 009 04c 00b 03b 00b 028 0h8
018 07c 008 0ha 059 017 0v7 007 04b 04c 0ga 047 0h9 027 00a 07a 02c 06b 069 019 0d9 05a 069 04a 01c
15b 008 009 028 049 00b 0d9 02c 01c 008 067 009 048 2eb 009 00b 0z9 0i8 50b 009 07b 03a 04c 0a8 0l8
4r8 00a 01c 01a 06a 01c 00b 0ac 01b 008 06a 01c 049 0ea 08a 01c 05c 049 018 08a 028 0d8 02b 008 008
05b 018 019 1ta 03b 02c 03a 01c 01c 009 018 01a 027 00b 019 019 00b 008 018 00b 028 1na 03c 1ja 01a
008 03b 027 088 07c 0c9 01a 01b 4k7 039 048 05b 007 0i9 088 018 008 06b 03a 05a 038 00a 00b 017 038
0d9 1z9 02a 01c 04a 04c 039 03a 0a8 08a 029 008 019 00a 008 05a 1b8 1oc 029 0d9 04c 06c 00c 00c 007
00c 019 0gb 08a 01c 029 0lb 0nb 058 1tc 029 007 06a 009 2la 09c 01b 018 00b 00b 01a 0bb 03a 0ba 09b
028 01c 128 00b 0e7 017 069 029 009 01a 16a 01a 0r9 49c 029 039 05c 0i9 048 069 028 01c 068 009 00a
0wa 038 0bc 02b 04a 09a 01c 008 04b 00b 00c 0fb 04a 008 01a 06a 089 03b 00a 00c 00a 08b 029 009 059
008 01b 0mb 02a 079 019 01b 018 01c 009 01b 059 007 039 0pb 059 01a 0ac 047 1q8 21c 0u8 019 08a
