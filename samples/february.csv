type,id,date,amount,gift,funds,cover
deposit,po_2,2027-02-01,42.38,,,
gift,g3,,80.00,,Food=50.00;School=30.00,
fee,f3,,-2.62,g3,,
refund,r1,,-25.00,g1,,
refund,r2,,-20.00,g0,,
reserve,h2,,10.00,,,
