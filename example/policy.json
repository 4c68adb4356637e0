{
  "price_split": { "gib_per_core": 7.5 },
  "system_teams": ["kube-system"],
  "idle": "by_charges",
  "shared": "by_weights",
  "weights": { "web": 2, "data": 1 }
}
