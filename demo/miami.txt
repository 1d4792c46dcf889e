Invoice #20,417 of 2027-01-07
Cloud hosting    US$1,250
Support          US$300
