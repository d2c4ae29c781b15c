{
  "items": {
    "food-scraps": {"category": "burnable"},
    "pet-bottle": {"category": "pet"}
  }
}
