{
  "shifts": [
    {
      "counter": "A", "opens": "09:00", "closes": "10:30",
      "dates": ["2027-01-11", "2027-01-12", "2027-01-13", "2027-01-14", "2027-01-15"]
    }
  ],
  "production": {
    "standard_days": 15, "express_days": 2, "delivery_days": 1, "holidays": ["2027-01-18"]
  },
  "past_urgent": [1, 3, 0, 2, 4, 1, 2, 9, 3, 2],
  "policy": { "minutes_per_person": 15, "cover_percent": 90, "urgent_days": 3, "offer_days": 2 }
}
