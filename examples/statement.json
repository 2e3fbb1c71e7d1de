{
  "deposits_from": "2027-02-10",
  "deposits_through": "2027-02-10",
  "installments": [
    {"sale": "A17", "number": 1, "fee": 9.97, "net": 323.37},
    {"sale": "A17", "number": 3, "fee": 9.97, "net": 311.35},
    {"sale": "B2", "number": 1, "fee": 7.48, "net": 242.52}
  ],
  "deposits": [{"date": "2027-02-10", "amount": 877.24}]
}
