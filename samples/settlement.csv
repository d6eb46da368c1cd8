type,id,date,amount,gift,funds,cover
settlement,s1,2027-02-10,-20.00,,,
refund,r2,,-15.00,g1,,
refund,r2,,-5.00,,General,
