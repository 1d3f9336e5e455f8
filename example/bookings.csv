arrive,depart,guests
2025-04-12,2025-04-21,4
2025-04-20,2025-05-01,2
2025-05-06,2025-05-14,3
2025-05-07,2025-05-14,4
2025-05-14,2025-05-22,3
2025-05-14,2025-05-24,4
2025-05-22,2025-05-30,2
2025-05-22,2025-05-30,3
2025-05-30,2025-06-04,2
2025-06-03,2025-06-10,4
2025-06-04,2025-06-12,2
2025-06-10,2025-06-19,4
2025-06-12,2025-06-18,2
2025-06-18,2025-06-25,2
2025-06-19,2025-06-24,4
2025-06-24,2025-06-29,4
2025-06-25,2025-07-03,2
2025-06-29,2025-07-05,4
2025-06-30,2025-07-10,3
2025-07-03,2025-07-14,2
2025-07-05,2025-07-17,4
2025-07-10,2025-07-17,3
2025-07-14,2025-07-23,2
2025-07-17,2025-07-26,3
2025-07-17,2025-07-27,4
2025-07-23,2025-07-28,2
2025-07-26,2025-08-02,3
2025-07-27,2025-08-06,4
2025-07-28,2025-08-03,2
2025-08-02,2025-08-07,3
2025-08-03,2025-08-13,2
2025-08-06,2025-08-13,4
2025-08-07,2025-08-13,3
2025-08-13,2025-08-18,3
2025-08-13,2025-08-19,2
2025-08-13,2025-08-23,4
2025-08-18,2025-08-29,3
2025-08-19,2025-08-30,2
2025-08-23,2025-09-04,4
2025-08-29,2025-09-10,3
2025-08-30,2025-09-04,2
2025-09-04,2025-09-13,2
2025-09-09,2025-09-16,4
2025-09-13,2025-09-20,2
2025-09-16,2025-09-27,4
2025-09-17,2025-09-25,3
2025-09-20,2025-09-27,2
2025-09-27,2025-10-06,2
2025-09-27,2025-10-09,4
2026-04-13,2026-04-23,2
2026-04-17,2026-04-25,4
2026-04-23,2026-05-05,2
2026-04-25,2026-05-02,4
2026-05-02,2026-05-14,4
2026-05-05,2026-05-17,2
2026-05-14,2026-05-19,4
2026-05-19,2026-05-28,4
2026-05-22,2026-05-27,2
2026-06-04,2026-06-14,3
2026-06-05,2026-06-11,4
2026-06-11,2026-06-23,2
2026-06-14,2026-06-19,3
2026-06-19,2026-06-25,3
2026-06-20,2026-06-26,4
2026-06-23,2026-06-29,2
2026-06-26,2026-07-04,4
2026-06-29,2026-07-09,2
2026-07-04,2026-07-10,4
2026-07-06,2026-07-11,3
2026-07-09,2026-07-18,2
2026-07-10,2026-07-21,4
2026-07-11,2026-07-18,3
2026-07-18,2026-07-29,3
2026-07-18,2026-07-30,2
2026-07-21,2026-07-29,4
2026-07-29,2026-08-05,3
2026-07-29,2026-08-07,4
2026-07-30,2026-08-05,2
2026-08-05,2026-08-10,3
2026-08-05,2026-08-13,2
2026-08-07,2026-08-19,4
2026-08-10,2026-08-15,3
2026-08-13,2026-08-19,2
2026-08-15,2026-08-24,3
2026-08-19,2026-08-29,2
2026-08-19,2026-08-30,4
2026-08-24,2026-08-30,3
2026-08-29,2026-09-08,2
2026-08-30,2026-09-10,3
2026-08-30,2026-09-10,4
2026-09-10,2026-09-15,4
2026-09-14,2026-09-23,2
2026-09-15,2026-09-23,4
2026-09-21,2026-09-30,3
2026-09-23,2026-09-30,2
2026-09-23,2026-10-05,4
2026-09-30,2026-10-07,2
2026-10-05,2026-10-15,4
2026-10-06,2026-10-18,3
