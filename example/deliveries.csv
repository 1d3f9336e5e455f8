date,liters
2025-05-23,10000
2025-06-10,10000
2025-06-24,10000
2025-07-08,10000
2025-07-15,10000
2025-07-25,10000
2025-08-05,10000
2025-08-15,10000
2025-08-26,10000
2025-09-05,10000
2025-09-16,10000
2025-09-23,10000
2025-10-03,10000
