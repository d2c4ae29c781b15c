{
  "languages": ["ja", "en"],
  "readings": {"缶": "かん", "瓶": "びん", "壜": "びん", "段": "だん", "生": "なま", "空き": "あき"},
  "categories": {
    "burnable": {"name": {"ja": "燃やすごみ", "en": "Burnable"}},
    "pet": {"name": {"ja": "ペットボトル", "en": "PET bottles"}}
  },
  "items": {
    "food-scraps": {
      "name": {"ja": "生ごみ", "en": "food scraps"},
      "also": ["残飯", "kitchen waste", "厨余垃圾", "음식물 쓰레기", "thức ăn thừa"],
      "category": "burnable"
    },
    "pet-bottle": {
      "name": {"ja": "ペットボトル", "en": "PET bottle"},
      "also": ["PETボトル", "宝特瓶", "페트병", "chai PET"],
      "category": "pet"
    }
  }
}
