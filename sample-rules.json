{
  "languages": ["ja", "en"],
  "readings": {"缶": "かん", "瓶": "びん", "壜": "びん", "段": "だん", "生": "なま", "空き": "あき"},
  "categories": {
    "burnable": {"name": {"ja": "燃やすごみ", "en": "Burnable"}},
    "pet": {"name": {"ja": "ペットボトル", "en": "PET bottles"}}
  },
  "items": {
    "food-scraps": {
      "name": {"ja": "生ごみ", "en": "food scraps"},
      "also": ["残飯", "kitchen waste", "厨余垃圾", "음식물 쓰레기", "thức ăn thừa"],
      "category": "burnable"
    },
    "pet-bottle": {
      "name": {"ja": "ペットボトル", "en": "PET bottle"},
      "also": ["PETボトル", "宝特瓶", "페트병", "chai PET"],
      "category": "pet"
    }
  },
  "areas": {
    "east": {
      "blocks": ["1-1", "1-2", "1-3", "1-12"],
      "cutoff": "08:00",
      "rounds": {
        "burnable": {"days": [{"weekday": "monday"}, {"weekday": "thursday"}]},
        "pet": {"days": [{"weekday": "saturday"}]}
      }
    },
    "west": {
      "blocks": ["2-1", "2-2", "2-3"],
      "cutoff": "08:00",
      "rounds": {
        "burnable": {"days": [{"weekday": "tuesday"}, {"weekday": "friday"}], "cutoff": "07:30"},
        "pet": {"days": [{"weekday": "thursday"}]}
      }
    }
  },
  "holidays": [
    {
      "name": {"ja": "秋祭り", "en": "Autumn festival"},
      "areas": ["east"],
      "change": {"moved": {"from": "2027-09-18", "to": "2027-09-21"}}
    },
    {
      "name": {"ja": "年末の特別収集", "en": "Extra year-end collection"},
      "areas": ["west"],
      "categories": ["burnable"],
      "change": {"extra": "2027-12-30"}
    },
    {
      "name": {"ja": "年末年始", "en": "New Year holidays"},
      "change": {"closed": {"from": "2027-12-31", "through": "2028-01-03"}}
    }
  ],
  "calendar_ends": "2028-03-31"
}
