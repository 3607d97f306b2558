{
  "more": "More",
  "back": "Back",
  "titles": { "home": "Hello {name}", "bills": "Pay bills" },
  "labels": {
    "balance": "Balance",
    "send_money": "Send money",
    "bills": "Pay bills",
    "pay_electricity": "Electricity",
    "pay_water": "Water",
    "pay_school": "School fees",
    "pay_television": "Television",
    "pay_insurance": "Health insurance",
    "pay_rent": "Rent",
    "buy_airtime": "Buy airtime",
    "change_pin": "Change PIN"
  }
}
