# A sample for 2027. For a real call, use the bank's own calendar.
2027-01-01 Confraternização Universal
2027-02-08 Carnaval
2027-02-09 Carnaval
2027-03-26 Sexta-feira Santa
2027-04-21 Tiradentes
2027-05-01 Dia do Trabalho
2027-05-27 Corpus Christi
2027-09-07 Independência
2027-10-12 Nossa Senhora Aparecida
2027-11-02 Finados
2027-11-15 Proclamação da República
2027-11-20 Consciência Negra
2027-12-25 Natal
