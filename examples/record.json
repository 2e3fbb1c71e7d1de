{
  "installments": [
    {
      "number": 1, "gross": 333.34, "fee_percent": 2.99, "fee": 9.97,
      "due_on": "2027-02-10", "paid_on": "2027-02-10",
      "days_early": 0, "discount_percent": 0, "discount": 0, "net": 323.37
    },
    {
      "number": 2, "gross": 333.33, "fee_percent": 2.99, "fee": 9.97,
      "due_on": "2027-03-08", "paid_on": "2027-01-20",
      "days_early": 47, "discount_percent": 1.99, "discount": 10.39, "net": 312.97
    },
    {
      "number": 3, "gross": 333.33, "fee_percent": 2.99, "fee": 9.97,
      "due_on": "2027-04-07", "paid_on": "2027-01-20",
      "days_early": 77, "discount_percent": 1.99, "discount": 17.03, "net": 306.33
    }
  ],
  "deposits": [
    {"date": "2027-01-20", "amount": 619.30},
    {"date": "2027-02-10", "amount": 323.37}
  ]
}
