First name,Preferred name,Last name,Grade,Homeroom
Maya,,Chen,11,B4
Robert,Bobby,Diaz,12,A1
Ana,,de la Cruz,10,C2
Alex,,Kim,12,A1
Alex,,Kim,9,D3
Dana,,Kim,10,C2
Zoë,,O'Brien-Kowalski,9,D1
Oluwaseun,Seun,Adeyemi,11,B2
Katelyn,,van der Berg,12,A3
Minh Anh,,Nguyễn,10,C1
Marcus,,King Jr.,11,B4
Priya,,Raghunathan,9,D3
