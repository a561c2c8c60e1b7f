{"advertiser": "stride", "excluded": ["doping"], "ads": [{"id": "racer", "keywords": {"running shoes": 90, "marathon": 60}}, {"id": "trail", "keywords": {"running shoes": 70, "hiking": 80}}]}
{"advertiser": "skyway", "excluded": ["plane crash", "strike"], "ads": [{"id": "boston", "keywords": {"boston": 80, "flights": 90}}]}
{"advertiser": "quench", "ads": [{"id": "sport", "keywords": {"marathon": 50, "hydration": 95}}]}
