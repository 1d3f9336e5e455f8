date,mm
2020-01-01,0
2020-01-07,14.2
2020-01-10,14.3
2020-01-13,7.3
2020-01-16,20.3
2020-01-17,7.3
2020-01-30,5.5
2020-02-02,23.7
2020-02-09,29.0
2020-02-10,32.8
2020-02-12,2.7
2020-02-22,28.9
2020-02-24,10.5
2020-03-03,5.6
2020-03-06,12.4
2020-03-11,15.2
2020-03-17,13.2
2020-04-26,17.2
2020-06-21,12.3
2020-09-17,31.8
2020-10-14,7.7
2020-10-17,26.8
2020-10-20,21.8
2020-10-30,4.6
2020-10-31,3.1
2020-11-10,24.9
2020-11-28,23.1
2020-12-06,5.7
2020-12-09,20.7
2020-12-15,38.6
2020-12-24,2.2
2020-12-25,14.4
2020-12-29,5.8
2021-01-02,6.8
2021-01-03,7.5
2021-01-05,19.2
2021-01-07,18.9
2021-01-10,6.3
2021-01-19,6.5
2021-01-24,2.6
2021-01-26,14.1
2021-01-29,2.9
2021-02-01,6.5
2021-02-03,6.8
2021-02-05,1.9
2021-02-10,8.0
2021-02-16,13.8
2021-02-26,8.0
2021-03-03,6.6
2021-03-07,5.7
2021-03-09,10.5
2021-03-26,5.0
2021-03-29,24.8
2021-03-30,2.3
2021-04-08,15.3
2021-10-12,5.8
2021-10-27,24.5
2021-11-13,10.5
2021-11-15,7.1
2021-11-21,8.9
2021-11-22,25.0
2021-11-23,6.7
2021-11-26,6.0
2021-11-29,7.3
2021-12-02,9.8
2021-12-08,1.5
2021-12-17,26.2
2021-12-26,5.0
2021-12-27,9.5
2021-12-30,31.3
2022-01-01,8.5
2022-01-03,7.1
2022-01-08,17.5
2022-01-10,5.1
2022-01-21,16.1
2022-01-22,33.9
2022-01-26,16.8
2022-01-29,10.2
2022-02-10,14.9
2022-02-23,4.4
2022-03-14,30.7
2022-03-15,2.8
2022-03-18,20.7
2022-03-25,26.2
2022-03-26,15.3
2022-03-29,23.6
2022-04-03,32.5
2022-09-02,46.4
2022-09-14,36.2
2022-09-30,24.4
2022-10-11,9.2
2022-10-13,1.5
2022-10-20,36.8
2022-10-27,54.4
2022-10-29,11.5
2022-11-02,14.2
2022-11-13,15.2
2022-12-06,21.5
2022-12-07,6.1
2022-12-08,0.9
2022-12-13,3.4
2022-12-28,18.3
2022-12-31,29.9
2023-01-06,11.0
2023-01-10,10.8
2023-01-12,6.1
2023-01-13,16.0
2023-01-15,6.5
2023-01-17,7.3
2023-01-18,7.2
2023-01-21,16.5
2023-01-23,5.2
2023-02-15,3.1
2023-02-17,2.6
2023-02-20,9.5
2023-03-28,25.0
2023-04-19,3.4
2023-05-07,6.5
2023-10-01,8.8
2023-10-16,10.5
2023-10-30,3.3
2023-11-08,11.1
2023-11-11,9.1
2023-11-16,19.0
2023-11-17,6.6
2023-11-24,8.9
2023-12-03,5.4
2023-12-10,8.4
2023-12-19,2.7
2023-12-23,34.9
2023-12-25,8.8
2023-12-29,11.0
2024-01-04,7.4
2024-01-12,4.5
2024-01-15,5.4
2024-01-26,3.4
2024-02-03,1.2
2024-02-13,7.0
2024-03-05,12.1
2024-03-07,0.9
2024-05-11,9.5
2024-10-07,8.1
2024-10-25,4.3
2024-10-28,7.1
2024-11-16,1.8
2024-11-20,4.1
2024-12-10,3.6
2024-12-22,6.0
2025-01-22,21.7
2025-01-28,5.0
2025-02-13,20.1
2025-02-22,5.0
2025-02-26,21.8
2025-03-18,18.8
2025-09-02,7.8
2025-10-05,12.0
2025-10-09,4.4
2025-10-11,15.5
2025-11-11,10.1
2025-11-28,4.6
2025-12-05,4.9
2025-12-08,7.1
2025-12-10,16.9
2025-12-17,13.1
2026-01-11,1.6
2026-01-12,9.7
2026-02-19,1.4
2026-02-23,7.0
2026-02-25,6.0
2026-03-10,8.3
2026-03-14,8.9
2026-03-23,15.7
2026-03-24,7.7
2026-04-17,10.3
2026-05-03,0
