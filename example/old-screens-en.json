{
  "language": "en",
  "screen_bytes": 120,
  "values": { "name": 20 },
  "screens": {
    "home": {
      "title": "Hello {name}",
      "choices": [
        { "key": "1", "label": "Balance", "action": "balance" },
        { "key": "2", "label": "Send money", "action": "send_money" },
        { "key": "3", "label": "Pay bills", "screen": "bills" },
        { "key": "4", "label": "Order cheques", "action": "order_cheques" }
      ]
    },
    "bills": {
      "title": "Pay bills",
      "choices": [
        { "key": "1", "label": "Electricity", "action": "pay_electricity" },
        { "key": "2", "label": "Water", "action": "pay_water" },
        { "key": "3", "label": "School fees", "action": "pay_school" },
        { "key": "98", "label": "More", "screen": "more_bills" },
        { "key": "0", "label": "Back", "screen": "home" }
      ]
    },
    "more_bills": {
      "title": "Pay bills",
      "choices": [
        { "key": "4", "label": "Television", "action": "pay_television" },
        { "key": "5", "label": "Health insurance", "action": "pay_insurance" },
        { "key": "0", "label": "Back", "screen": "bills" }
      ]
    }
  }
}
