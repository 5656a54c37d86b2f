{
  "tables": [
    [1, {"name": "Elders", "is_pinned": true}],
    [2, {}],
    [3, {}],
    [5, {}],
    [6, {}],
    [7, {}],
    [8, {}],
    [9, {}]
  ],
  "households": [
    {"name": "Ah Gong & Ah Ma Tan", "side": "bride", "guests": [{"seat": 1}, {"diet": "vegetarian", "seat": 1}]},
    {"name": "Po Po Lim", "side": "groom", "guests": [{"diet": "vegetarian", "seat": 1}]},
    {"name": "Tan parents", "side": "bride", "guests": [{"seat": 1}, {"seat": 1}]},
    {"name": "Lim parents", "side": "groom", "guests": [{"seat": 1}, {"seat": 1}]},
    {"name": "大舅 Uncle Wong", "side": "bride", "guests": [{"seat": 2}, {"seat": 2}, {"seat": 2}, {"is_child": true, "seat": 2}, {"is_child": true, "seat": 2}]},
    {"name": "Auntie Mei Ling", "side": "bride", "guests": [{"diet": "vegetarian", "seat": 2}, {"diet": "vegetarian", "seat": 2}, {"seat": 2}]},
    {"name": "Cousin Jason", "side": "bride", "guests": [{"seat": 3}, {"seat": 3}, {"is_child": true, "seat": 3}]},
    {"name": "Second Uncle Lim", "side": "groom", "guests": [{"seat": 3}, {"seat": 3}, {"seat": 3}, {"seat": 3}, {"seat": 5}, {"is_child": true, "seat": 5}]},
    {"name": "Ipoh cousins", "side": "groom", "guests": [{"seat": 5}, {"seat": 5}, {"seat": 5}, {"seat": 5}, {"seat": 5}]},
    {"name": "Encik Aziz", "side": "groom", "guests": [{"diet": "halal", "seat": 6}, {"diet": "halal", "seat": 6}, {"diet": "halal", "is_child": true, "seat": 6}, {"diet": "halal", "is_child": true, "seat": 6}]},
    {"name": "Puan Farah", "side": "bride", "guests": [{"diet": "halal", "seat": 6}, {"diet": "halal_vegetarian", "seat": 6}]},
    {"name": "Priya & Ravi", "side": "bride", "guests": [{"diet": "vegetarian", "seat": 7}, {"diet": "vegetarian", "seat": 7}]},
    {"name": "Mr Chong", "side": "groom", "guests": [{"seat": 7}]},
    {"name": "Badminton friends", "side": "groom", "guests": [{"seat": 8}, {"seat": 8}, {"seat": 8}, {"seat": 8}, {"seat": 8}, {"seat": 8}, {"seat": 8}]},
    {"name": "Ng family", "side": "bride", "guests": [{}, {}, {"is_child": true}]},
    {"name": "Penang Lees", "side": "bride", "reply": "awaited", "guests": [{}, {}]}
  ],
  "wishes": [
    {"first": "Encik Aziz", "second": "Puan Farah", "wish": "together"},
    {"first": "大舅 Uncle Wong", "second": "Mr Chong", "wish": "apart"}
  ]
}
