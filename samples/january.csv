type,id,date,amount,gift,funds,cover
deposit,po_1,2027-01-04,138.21,,,
gift,g1,,103.00,,Water=60%;School=40%,3.00
fee,f1,,-3.29,g1,,
gift,g2,,50.00,,,
fee,f2,,-1.50,,,
reserve,h1,,-10.00,,,
