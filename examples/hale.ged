0 HEAD
1 GEDC
2 VERS 5.5.1
1 CHAR UTF-8
0 @I1@ INDI
1 NAME John /Hale/
1 BIRT
2 DATE ABT 1670
1 BURI
2 DATE @#DJULIAN@ 3 JUN 1699
0 @I2@ INDI
1 NAME Mary /Ward/
1 BIRT
2 DATE BET 1675 AND 1690
1 DEAT
2 DATE 31 APR 1740
0 @I3@ INDI
1 NAME Anne /Hale/
1 BIRT
2 DATE FEB 1699/00
0 @I4@ INDI
1 NAME Tom /Hale/
1 BIRT
2 DATE 1703
0 @F1@ FAM
1 HUSB @I1@
1 WIFE @I2@
1 CHIL @I3@
1 CHIL @I4@
1 MARR
2 DATE 1695
0 TRLR
