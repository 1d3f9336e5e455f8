date,depth_cm
2025-03-03,188
2025-03-10,186
2025-03-17,185
2025-03-24,197
2025-03-31,196
2025-04-07,194
2025-04-14,187
2025-04-21,165
2025-04-28,153
2025-05-05,148
2025-05-12,120
2025-05-19,83
2025-05-26,110
2025-06-02,91
2025-06-09,54
2025-06-16,96
2025-06-23,66
2025-06-30,97
2025-07-07,53
2025-07-14,72
2025-07-21,92
2025-07-28,109
2025-08-04,63
2025-08-11,79
2025-08-18,96
2025-08-25,54
2025-09-01,73
2025-09-08,104
2025-09-15,55
2025-09-22,59
2025-09-29,84
2025-10-06,123
2025-10-13,128
2025-10-20,125
2025-10-27,124
2025-11-03,122
2025-11-10,121
2025-11-17,127
2025-11-24,126
2025-12-01,128
2025-12-08,129
2025-12-15,146
2025-12-22,154
2025-12-29,153
2026-01-05,151
2026-01-12,151
2026-01-19,156
2026-01-26,155
2026-02-02,153
2026-02-09,151
2026-02-16,150
2026-02-23,150
2026-03-02,158
2026-03-09,156
2026-03-16,168
2026-03-23,166
2026-03-30,182
2026-04-06,180
2026-04-13,179
2026-04-20,167
2026-04-27,137
2026-05-04,106
