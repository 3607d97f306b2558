{
  "screen_bytes": 120,
  "languages": ["en", "fr", "sw"],
  "values": { "name": 20 },
  "pins": { "1": "balance", "3*2": "pay_water", "3*98*4": "pay_television" },
  "retired": ["order_cheques"],
  "choices": [
    { "key": "1", "action": "balance" },
    { "key": "2", "action": "send_money" },
    {
      "key": "3",
      "menu": "bills",
      "choices": [
        { "key": "1", "action": "pay_electricity" },
        { "key": "2", "action": "pay_water" },
        { "key": "3", "action": "pay_school" },
        { "key": "4", "action": "pay_television" },
        { "key": "5", "action": "pay_insurance" },
        { "key": "6", "action": "pay_rent" }
      ]
    },
    { "key": "5", "action": "buy_airtime" },
    { "key": "6", "action": "change_pin" }
  ]
}
