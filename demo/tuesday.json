{
  "date": "2027-01-12",
  "time": "08:00",
  "replies": { "chen": { "answer": "cancel" } },
  "applicants": [
    { "id": "reyes", "people": ["Luz", "Teo"] },
    { "id": "ito", "people": ["Aki"], "travel_date": "2027-01-21" }
  ]
}
