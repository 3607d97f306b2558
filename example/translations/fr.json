{
  "more": "Suite",
  "back": "Retour",
  "titles": { "home": "Bonjour {name}", "bills": "Payer une facture" },
  "labels": {
    "balance": "Solde",
    "send_money": "Envoyer de l'argent",
    "bills": "Payer une facture",
    "pay_electricity": "Électricité",
    "pay_water": "Eau",
    "pay_school": "Frais de scolarité",
    "pay_television": "Télévision",
    "pay_insurance": "Assurance maladie",
    "pay_rent": "Loyer",
    "buy_airtime": "Acheter du crédit",
    "change_pin": "Changer le code secret"
  }
}
