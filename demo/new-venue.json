[{"change": "reword", "phrase": "venue", "text": "Harbor House"}]
