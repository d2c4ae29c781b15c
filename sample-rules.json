{
  "languages": ["ja", "en"],
  "readings": {
    "空き": "あき", "空": "あき", "缶": "かん", "瓶": "びん", "壜": "びん", "段": "だん", "生": "なま",
    "傘": "かさ", "乾": "かん", "電池": "でんち", "椅子": "いす", "包丁": "ほうちょう", "冷蔵庫": "れいぞうこ", "洗濯機": "せんたくき"
  },
  "categories": {
    "burnable": {"name": {"ja": "燃やすごみ", "en": "Burnable"}},
    "unburnable": {"name": {"ja": "燃やさないごみ", "en": "Non-burnable"}},
    "plastic": {"name": {"ja": "資源プラスチック", "en": "Recyclable plastic"}},
    "recyclable": {"name": {"ja": "びん・缶・古紙", "en": "Bottles, cans and paper"}},
    "pet": {"name": {"ja": "ペットボトル", "en": "PET bottles"}},
    "bulky": {
      "name": {"ja": "粗大ごみ", "en": "Bulky waste"},
      "method": "booking",
      "booking": {
        "notice": 3,
        "until": "19:00",
        "open": ["monday", "tuesday", "wednesday", "thursday", "friday", "saturday"]
      }
    },
    "drop-box": {"name": {"ja": "拠点回収", "en": "Collection box"}, "method": "drop_off"},
    "appliance": {"name": {"ja": "家電リサイクル", "en": "Appliance recycling"}, "method": "booking"}
  },
  "details": {
    "size": {
      "question": {"ja": "いちばん長い辺は何cmですか？", "en": "How long is its longest side, in cm?"},
      "options": {
        "small": {"name": {"ja": "30cm以下", "en": "30 cm or less"}, "up_to": 30},
        "large": {"name": {"ja": "30cmを超える", "en": "Over 30 cm"}}
      }
    },
    "material": {
      "question": {"ja": "主な素材は何ですか？", "en": "What is it mostly made of?"},
      "options": {
        "paper": {"name": {"ja": "紙", "en": "Paper"}},
        "wood": {"name": {"ja": "木", "en": "Wood"}},
        "cloth": {"name": {"ja": "布・革・ゴム", "en": "Cloth, leather or rubber"}},
        "plastic": {"name": {"ja": "プラスチック", "en": "Plastic"}},
        "metal": {"name": {"ja": "金属", "en": "Metal"}},
        "glass": {"name": {"ja": "ガラス", "en": "Glass"}},
        "ceramic": {"name": {"ja": "陶磁器", "en": "Ceramic"}}
      }
    },
    "condition": {
      "question": {"ja": "汚れは落とせますか？", "en": "Is it clean, or can you get it clean?"},
      "options": {
        "clean": {"name": {"ja": "はい", "en": "Yes"}},
        "dirty": {"name": {"ja": "いいえ", "en": "No"}}
      }
    },
    "battery": {
      "question": {"ja": "電池は入っていますか？", "en": "Does it have a battery?"},
      "usually": "none",
      "options": {
        "none": {"name": {"ja": "入っていない", "en": "No"}},
        "removable": {"name": {"ja": "取り外せる", "en": "Yes, and it comes out"}},
        "built-in": {"name": {"ja": "取り外せない", "en": "Yes, built in"}}
      }
    },
    "rechargeable": {
      "question": {"ja": "充電式またはボタン型ですか？", "en": "Is it rechargeable, or a button cell?"},
      "usually": "no",
      "options": {
        "yes": {"name": {"ja": "はい", "en": "Yes"}},
        "no": {"name": {"ja": "いいえ", "en": "No"}}
      }
    },
    "span": {
      "question": {"ja": "幅と高さの合計は何cmですか？", "en": "What is its width plus its height, in cm?"},
      "options": {
        "short": {"name": {"ja": "135cm以下", "en": "135 cm or less"}, "up_to": 135},
        "medium": {"name": {"ja": "135cmを超え270cm以下", "en": "Over 135 cm, up to 270 cm"}, "up_to": 270},
        "long": {"name": {"ja": "270cmを超える", "en": "Over 270 cm"}}
      }
    },
    "fuel": {
      "question": {"ja": "ガスや燃料は入っていますか？", "en": "Does it hold gas or fuel?"},
      "usually": "no",
      "options": {
        "yes": {"name": {"ja": "はい", "en": "Yes"}},
        "no": {"name": {"ja": "いいえ", "en": "No"}}
      }
    }
  },
  "items": {
    "food-scraps": {
      "name": {"ja": "生ごみ", "en": "food scraps"},
      "also": ["残飯", "kitchen waste", "厨余垃圾", "음식물 쓰레기", "thức ăn thừa"]
    },
    "pet-bottle": {
      "name": {"ja": "ペットボトル", "en": "PET bottle"},
      "also": ["PETボトル", "plastic drink bottle", "宝特瓶", "페트병", "chai PET"],
      "details": {"material": ["plastic"]}
    },
    "glass-bottle": {
      "name": {"ja": "びん", "en": "glass bottle"},
      "also": ["空き瓶", "ガラス瓶", "jar", "玻璃瓶", "유리병", "chai thủy tinh"],
      "details": {"material": ["glass"]}
    },
    "can": {
      "name": {"ja": "缶", "en": "food or drink can"},
      "also": ["空き缶", "アルミ缶", "スチール缶", "易拉罐", "캔"],
      "details": {"material": ["metal"], "size": ["small"]}
    },
    "spray-can": {
      "name": {"ja": "スプレー缶", "en": "spray can"},
      "also": ["カセットボンベ", "aerosol", "喷雾罐", "스프레이 캔", "bình xịt"],
      "details": {"material": ["metal"]}
    },
    "cardboard": {
      "name": {"ja": "段ボール", "en": "cardboard"},
      "also": ["cardboard box", "纸箱", "골판지", "thùng carton"]
    },
    "battery": {
      "name": {"ja": "電池", "en": "battery"},
      "also": ["乾電池", "バッテリー", "batteries", "电池", "건전지"],
      "details": {"material": ["metal"], "rechargeable": ["yes", "no"]}
    },
    "power-bank": {
      "name": {"ja": "モバイルバッテリー", "en": "power bank"},
      "also": ["充电宝", "보조 배터리", "sạc dự phòng"]
    },
    "umbrella": {
      "name": {"ja": "傘", "en": "umbrella"},
      "also": ["ビニール傘", "ビニールがさ", "雨伞", "우산", "cái ô"],
      "details": {"material": ["metal"]}
    },
    "frying-pan": {
      "name": {"ja": "フライパン", "en": "frying pan"},
      "also": ["skillet", "平底锅", "프라이팬", "chảo"],
      "details": {"material": ["metal"]}
    },
    "knife": {
      "name": {"ja": "包丁", "en": "kitchen knife"},
      "also": ["ナイフ", "菜刀", "식칼", "con dao"],
      "details": {"material": ["metal", "ceramic"]}
    },
    "plate": {
      "name": {"ja": "皿", "en": "plate"},
      "also": ["さら", "お皿", "食器", "dish", "盘子", "접시", "cái đĩa"]
    },
    "toy": {
      "name": {"ja": "おもちゃ", "en": "toy"},
      "also": ["玩具", "장난감", "đồ chơi"],
      "details": {"battery": ["none", "removable", "built-in"]}
    },
    "chair": {
      "name": {"ja": "椅子", "en": "chair"},
      "also": ["의자", "cái ghế"],
      "details": {"size": ["large"]}
    },
    "television": {
      "name": {"ja": "テレビ", "en": "television"},
      "also": ["TV", "电视", "텔레비전", "tivi"]
    },
    "refrigerator": {
      "name": {"ja": "冷蔵庫", "en": "refrigerator"},
      "also": ["fridge", "冰箱", "냉장고", "tủ lạnh"]
    },
    "washing-machine": {
      "name": {"ja": "洗濯機", "en": "washing machine"},
      "also": ["せんたっき", "洗衣机", "세탁기", "máy giặt"]
    },
    "air-conditioner": {
      "name": {"ja": "エアコン", "en": "air conditioner"},
      "also": ["空调", "에어컨", "máy điều hòa"]
    },
    "other": {
      "name": {"ja": "その他の品物", "en": "something else"},
      "details": {"battery": ["none", "removable", "built-in"], "rechargeable": ["yes", "no"], "fuel": ["yes", "no"]}
    }
  },
  "unlisted_item": "other",
  "rules": [
    {"items": ["television", "refrigerator", "washing-machine", "air-conditioner"], "category": "appliance"},
    {"items": ["power-bank"], "category": "drop-box"},
    {"when": {"battery": ["built-in"]}, "category": "drop-box"},
    {"items": ["battery", "other"], "when": {"rechargeable": ["yes"]}, "category": "drop-box"},
    {"items": ["battery", "spray-can", "umbrella", "knife"], "category": "unburnable"},
    {"items": ["pet-bottle"], "when": {"condition": ["clean"]}, "category": "pet"},
    {"items": ["glass-bottle", "can", "cardboard"], "when": {"condition": ["clean"]}, "category": "recyclable"},
    {"items": ["food-scraps", "pet-bottle", "cardboard"], "category": "burnable"},
    {"items": ["glass-bottle"], "category": "unburnable"},
    {"when": {"size": ["large"]}, "category": "bulky"},
    {"items": ["other"], "when": {"fuel": ["yes"]}, "category": "unburnable"},
    {"when": {"material": ["metal", "glass", "ceramic"]}, "category": "unburnable"},
    {"when": {"material": ["plastic"], "condition": ["clean"]}, "category": "plastic"}
  ],
  "otherwise": "burnable",
  "steps": [
    {
      "when": {"battery": ["removable"]},
      "text": {"ja": "電池を取り外し、別に出してください。", "en": "Take out the batteries, and sort them separately."}
    },
    {
      "items": ["battery", "power-bank"],
      "text": {"ja": "端子にテープを貼ってください。", "en": "Tape over the terminals."}
    },
    {
      "items": ["other"],
      "when": {"rechargeable": ["yes"]},
      "text": {"ja": "端子にテープを貼ってください。", "en": "Tape over the terminals."}
    },
    {
      "items": ["spray-can"],
      "text": {"ja": "中身を使い切り、穴は開けないでください。", "en": "Use it up, and don't puncture it."}
    },
    {
      "items": ["other"],
      "when": {"fuel": ["yes"]},
      "text": {"ja": "中身を使い切り、穴は開けないでください。", "en": "Use it up, and don't puncture it."}
    },
    {
      "items": ["food-scraps"],
      "text": {"ja": "水気をよく切ってください。", "en": "Drain it well."}
    },
    {
      "categories": ["pet"],
      "text": {"ja": "キャップとラベルを外してください。", "en": "Remove the cap and the label."}
    },
    {
      "categories": ["pet", "plastic"],
      "text": {"ja": "水ですすいでください。", "en": "Rinse it."}
    },
    {
      "items": ["glass-bottle", "can"],
      "categories": ["recyclable"],
      "text": {"ja": "水ですすいでください。", "en": "Rinse it."}
    },
    {
      "items": ["cardboard"],
      "categories": ["recyclable"],
      "text": {"ja": "たたんで、ひもで縛ってください。", "en": "Flatten it, and tie it with string."}
    },
    {
      "items": ["knife"],
      "text": {"ja": "紙で包み、「キケン」と書いてください。", "en": "Wrap it in paper, and write キケン (danger) on it."}
    },
    {
      "categories": ["unburnable"],
      "when": {"material": ["glass", "ceramic"]},
      "text": {"ja": "紙で包み、「キケン」と書いてください。", "en": "Wrap it in paper, and write キケン (danger) on it."}
    },
    {
      "categories": ["burnable", "unburnable", "plastic"],
      "text": {"ja": "中身の見える袋で出してください。", "en": "Put it out in a see-through bag."}
    },
    {
      "categories": ["bulky"],
      "text": {"ja": "粗大ごみ受付センターに申し込み、処理券を貼ってください。", "en": "Book a pickup with the bulky waste center, and attach a fee sticker."}
    },
    {
      "categories": ["drop-box"],
      "text": {"ja": "町会会館の回収ボックスに入れてください。", "en": "Take it to the box at the association's hall."}
    },
    {
      "categories": ["appliance"],
      "text": {"ja": "販売店に引き取りを依頼してください。", "en": "Ask the retailer to take it back."}
    }
  ],
  "fees": [
    {"items": ["chair", "frying-pan", "plate"], "categories": ["bulky"], "yen": 400},
    {"categories": ["bulky"], "when": {"span": ["short"]}, "yen": 400},
    {"categories": ["bulky"], "when": {"span": ["medium"]}, "yen": 1300},
    {"categories": ["bulky"], "when": {"span": ["long"]}, "yen": 2300}
  ],
  "stickers": {
    "a": {"name": {"ja": "A券", "en": "A sticker"}, "yen": 200},
    "b": {"name": {"ja": "B券", "en": "B sticker"}, "yen": 300}
  },
  "areas": {
    "east": {
      "blocks": ["1-1", "1-2", "1-3", "1-12"],
      "cutoff": "08:00",
      "rounds": {
        "burnable": {"days": [{"weekday": "monday"}, {"weekday": "thursday"}]},
        "unburnable": {"days": [{"weekday": "wednesday", "weeks": [2, 4]}]},
        "plastic": {"days": [{"weekday": "friday"}]},
        "recyclable": {"days": [{"weekday": "tuesday"}]},
        "pet": {"days": [{"weekday": "saturday"}]},
        "bulky": {"days": [{"weekday": "tuesday", "weeks": [2, 4]}]}
      }
    },
    "west": {
      "blocks": ["2-1", "2-2", "2-3"],
      "cutoff": "08:00",
      "rounds": {
        "burnable": {"days": [{"weekday": "tuesday"}, {"weekday": "friday"}], "cutoff": "07:30"},
        "unburnable": {"days": [{"weekday": "saturday", "weeks": [1, 3]}]},
        "plastic": {"days": [{"weekday": "wednesday"}]},
        "recyclable": {"days": [{"weekday": "monday"}]},
        "pet": {"days": [{"weekday": "thursday"}]},
        "bulky": {"days": [{"weekday": "wednesday", "weeks": [1, 3]}]}
      }
    }
  },
  "holidays": [
    {
      "name": {"ja": "秋祭り", "en": "Autumn festival"},
      "areas": ["east"],
      "change": {"moved": {"from": "2027-09-18", "to": "2027-09-21"}}
    },
    {
      "name": {"ja": "年末の特別収集", "en": "Extra year-end collection"},
      "areas": ["west"],
      "categories": ["burnable"],
      "change": {"extra": "2027-12-30"}
    },
    {
      "name": {"ja": "年末年始", "en": "New Year holidays"},
      "change": {"closed": {"from": "2027-12-31", "through": "2028-01-03"}}
    }
  ],
  "calendar_ends": "2028-03-31"
}
