{
  "date": "2027-01-13",
  "time": "08:00",
  "replies": {
    "silva": { "answer": "accept", "date": "2027-01-14", "time": "09:15" },
    "novak": { "answer": "cancel" }
  }
}
