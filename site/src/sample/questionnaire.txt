# A made-up survey of living conditions.

[Household]

tenure: Is this home owned or rented?
  choose Owned, Rented, Rent-free

rent: What is the rent each month?
  number
  if tenure = Rented

arrears: Are you behind with the rent?
  choose Yes, No
  if tenure = Rented

mortgage: Is there a mortgage on it?
  choose Yes, No
  if tenure = Owned

farms: Does anyone here farm any land?
  choose Yes, No

hectares: How many hectares?
  number
  if farms = Yes

crop: What is the main crop?
  choose Maize, Rice, Beans, Cassava, Other
  if farms = Yes

sold: Was any of the last harvest sold?
  choose Yes, No
  if farms = Yes

sales: How much did it bring in?
  number
  if sold = Yes

loan: Did the household borrow money this year?
  choose Yes, No

farm_loan: Was any of the loan for the farm?
  choose Yes, No
  if farms = Yes and loan = Yes

lender: Who lent the money for the farm?
  choose Bank, Cooperative, Trader, Family
  if farm_loan = Yes

[Each person]

relation: How are they related to the head of the household?
  choose Head, Partner, Child, Parent, Other

sex: Are they female or male?
  choose Female, Male

age: How old are they?
  number

school: Are they at school or college?
  choose Yes, No
  if age >= 5 and age <= 24

grade: Which year are they in?
  number
  if school = Yes

works: Did they do any paid work last week?
  choose Yes, No
  if age >= 15

job: What kind of work was it?
  text
  if works = Yes

hours: For how many hours?
  number
  if works = Yes

employer: Who did they work for?
  choose Employer, Own business, Family
  if works = Yes

contract: Do they have a written contract?
  choose Yes, No
  if employer = Employer

pay: What did they earn that week?
  number
  if works = Yes

side_job: Did they have a second job?
  choose Yes, No
  if works = Yes

side_hours: For how many hours in the second job?
  number
  if side_job = Yes

looking: Are they looking for work?
  choose Yes, No
  if works = No

ill: Were they ill in the last month?
  choose Yes, No

clinic: Did they go to a clinic?
  choose Yes, No
  if ill = Yes

fee: What did the visit cost?
  number
  if clinic = Yes
