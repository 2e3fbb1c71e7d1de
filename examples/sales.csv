id;date;amount;installments;early
A17;2027-01-07;1.000,00;3;2:2027-01-20 3:2027-02-10
B2;2027-01-11;250,00;1;
