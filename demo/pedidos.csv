fecha,order_id,valor,fee_usd
2027-01-07,4471,45000.00,1.50
2027-01-08,4472,"12,500",
