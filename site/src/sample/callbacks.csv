household,person,tenure,rent,arrears,mortgage,farms,hectares,crop,sold,sales,loan,farm_loan,lender,relation,sex,age,school,grade,works,job,hours,employer,contract,pay,side_job,side_hours,looking,ill,clinic,fee
Okafor,Ngozi,Owned,,,No,Yes,1.5,Cassava,Yes,420,No,,,Partner,Female,43,,,Yes,Cook,24,Employer,No,120,Yes,8,,No,,
Okafor,Emeka,,,,,,,,,,,,,Head,Male,47,,,Yes,Bus driver,44,Employer,Yes,310,No,,,No,,
Okafor,Chidi,,,,,,,,,,,,,Child,Male,19,No,,Yes,Phone repairs,30,Own business,,95,No,,,No,,
Okafor,Ada,,,,,,,,,,,,,Child,Female,11,Yes,6,,,,,,,,,,No,,
Navarro,Lucia,Rented,380,No,,No,,,,,No,,,Head,Female,44,,,Yes,Nurse,38,Employer,Yes,420,No,,,No,,
Navarro,Rosa,,,,,,,,,,,,,Parent,Female,71,,,No,,,,,,,,No,No,,
Navarro,Mateo,,,,,,,,,,,,,Child,Male,16,Yes,9,Yes,Shelf stacker,12,Employer,No,60,No,,,No,,
Lindqvist,Erik,Owned,,,Yes,No,,,,,No,,,Head,Male,52,,,Yes,welder,40,Employer,Yes,unknown,No,,,No,,
Lindqvist,Maja,,,,,,,,,,,,,Partner,Female,50,,,Yes,Teacher,38,Employer,Yes,510,No,,,No,,
Haddad,Omar,Owned,,,No,No,,,,,No,,,Head,Male,38,,,Yes,Tailor,50,Own business,,260,No,,,No,,
Haddad,Layla,,,,,,,,,,,,,Partner,Female,35,,,No,,,,,,,,Yes,No,,
Mwangi,Grace,Rent-free,,,,Yes,0.5,Maize,Yes,90,No,,,Head,Female,61,,,Yes,Market trader,35,Own business,,140,No,,,No,,
Mwangi,Peter,,,,,,,,,,,,,Other,Male,8,Yes,3,,,,,,,,,,Yes,Yes,12
Tran,Linh,Rented,300,No,,No,,,,,No,,,Head,Female,29,,,Yes,Clerk,40,Employer,Yes,330,No,,,No,,
Tran,Bao,,,,,,,,,,,,,Partner,Male,31,,,Yes,Mechanic,45,Employer,Yes,350,No,,,Yes,No,
Petrov,Ivan,Owned,,,No,No,,,,,No,,,Head,Male,66,,,No,,,,,,,,No,No,,
Mensah,Sam,Rented,220,No,,No,,,,,No,,,Child,Male,9,Yes,4,,,,,,,,,,No,,
Mensah,Kofi,,,,,,,,,,,,,Head,Male,40,,,Yes,Guard,48,Employer,Yes,240,No,,,No,,
