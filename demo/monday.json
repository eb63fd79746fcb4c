{
  "date": "2027-01-11",
  "time": "08:00",
  "applicants": [
    { "id": "okafor", "people": ["Ada", "Obi", "Ife", "Uzo"] },
    { "id": "lind", "people": ["Maja", "Erik", "Liv"] },
    { "id": "chen", "people": ["Wei", "Lan"] },
    { "id": "silva", "people": ["Rui", "Ana"], "cannot_come": ["2027-01-13"] },
    { "id": "haddad", "people": ["Rima"], "travel_date": "2027-01-16" },
    { "id": "novak", "people": ["Petr"], "travel_date": "2027-01-13" },
    { "id": "moss", "people": ["Jo", "Kit"] }
  ]
}
