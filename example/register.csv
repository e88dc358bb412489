contract,owner_email,issue_date,year,value,free_percent,free_taken_elsewhere
A-1001,ann@example.com,2024-03-15,3,50000.00,10,
B-2002,bob@example.com,2021-07-01,6,20000.00,10,500.00
