{
  "more": "Zaidi",
  "back": "Rudi",
  "titles": { "home": "Karibu {name}", "bills": "Lipa bili" },
  "labels": {
    "balance": "Salio",
    "send_money": "Tuma pesa",
    "bills": "Lipa bili",
    "pay_electricity": "Umeme",
    "pay_water": "Maji",
    "pay_school": "Ada ya shule",
    "pay_television": "Televisheni",
    "pay_insurance": "Bima ya afya",
    "pay_rent": "Kodi ya nyumba",
    "buy_airtime": "Nunua muda wa maongezi",
    "change_pin": "Badilisha nambari ya siri"
  }
}
