{
  "hours": 48,
  "lasting_hours": 3,
  "similar_hours": 6,
  "missing_marks": ["NA", "-999"],
  "bands": [
    {"name": "优", "up_to": 35},
    {"name": "良", "up_to": 75},
    {"name": "轻度污染", "up_to": 115},
    {"name": "中度污染", "up_to": 150},
    {"name": "重度污染", "up_to": 250},
    {"name": "严重污染"}
  ],
  "clean_through": "良",
  "alerts": [
    {"name": "黄色", "band": "重度污染", "hours": 12},
    {"name": "橙色", "band": "重度污染", "hours": 24},
    {"name": "红色", "band": "严重污染", "hours": 24}
  ],
  "places": {
    "districts": ["东城", "西城", "朝阳", "海淀", "丰台", "石景山", "房山", "大兴", "通州", "顺义", "昌平", "门头沟", "平谷", "怀柔", "密云", "延庆"],
    "regions": [
      {"name": "全市", "districts": ["东城", "西城", "朝阳", "海淀", "丰台", "石景山", "房山", "大兴", "通州", "顺义", "昌平", "门头沟", "平谷", "怀柔", "密云", "延庆"]},
      {"name": "城六区", "districts": ["东城", "西城", "朝阳", "海淀", "丰台", "石景山"]},
      {"name": "核心区", "districts": ["东城", "西城"]},
      {"name": "南部", "districts": ["房山", "大兴", "通州"]},
      {"name": "西北部", "districts": ["昌平", "门头沟", "延庆"]},
      {"name": "东北部", "districts": ["顺义", "平谷", "怀柔", "密云"]},
      {"name": "北部山区", "districts": ["怀柔", "密云", "延庆"]}
    ],
    "comma": "、",
    "last_comma": "和"
  },
  "times": {
    "parts": [
      {"name": "上午", "start": 6},
      {"name": "下午", "start": 12},
      {"name": "傍晚", "start": 18},
      {"name": "夜间", "start": 22}
    ],
    "weekdays": ["周一", "周二", "周三", "周四", "周五", "周六", "周日"],
    "months": ["1月", "2月", "3月", "4月", "5月", "6月", "7月", "8月", "9月", "10月", "11月", "12月"],
    "dated_day": "{month}{date}日",
    "in_part": "{day}{part}",
    "from_part": "{day}{part}",
    "from_hour": "{day}{hour}时",
    "through_part": "至{day}{part}",
    "until_hour": "至{day}{hour}时",
    "space": ""
  },
  "bulletin": {
    "limit": 400,
    "separator": "\n",
    "opening": ["北京市空气质量预报（{when}）"],
    "worst": ["预计{when}，{places}空气质量为{band}。", "最差为{band}。"],
    "worst_at_times": ["预计{when}，{places}部分时段为{band}。", "最差为{band}。"],
    "worst_known": ["已有预报中最差为{band}，出现在{places}{when}。", "已有预报中最差为{band}。"],
    "alert": ["{when}，{places}空气重污染{alert}预警。", "部分地区{alert}预警。"],
    "advice": {
      "黄色": ["当地儿童、老年人和心肺疾病患者应留在室内。", "请减少外出。"],
      "橙色": ["当地居民应避免户外运动，外出请戴口罩。", "请避免户外运动。"],
      "红色": ["当地居民应留在室内，并关闭门窗。", "请留在室内。"]
    },
    "rise": ["{when}，{places}转差至{band}。"],
    "fall": ["{when}，{places}好转至{band}。"],
    "steady": ["{when}，{places}为{band}。"],
    "at_times": ["{when}，{places}短时{band}。"],
    "missing": ["{when}，{places}暂无预报。"],
    "gaps": ["{when}，{places}部分时段暂无预报。", "部分预报缺失。"]
  },
  "radio": {
    "limit": 200,
    "separator": "",
    "opening": ["下面播报北京市空气质量预报。"],
    "closing": ["播报完毕。"],
    "worst": ["预计{when}，{places}空气质量为{band}。", "最差为{band}。"],
    "worst_at_times": ["预计{when}，{places}部分时段为{band}。", "最差为{band}。"],
    "worst_known": ["已有预报中最差为{band}，出现在{places}{when}。", "已有预报中最差为{band}。"],
    "alert": ["{when}，{places}空气重污染{alert}预警。", "部分地区{alert}预警。"],
    "advice": {
      "黄色": ["当地听众请减少户外活动时间。", "请减少外出。"],
      "橙色": ["当地听众外出请戴口罩。", "请戴口罩。"],
      "红色": ["当地听众请留在室内，关闭门窗。", "请留在室内。"]
    },
    "rise": ["{when}，{places}转差至{band}。"],
    "fall": ["{when}，{places}好转至{band}。"],
    "steady": ["{when}，{places}为{band}。"],
    "at_times": ["{when}，{places}短时{band}。"],
    "missing": ["{when}，{places}暂无预报。"],
    "gaps": ["{when}，{places}部分时段暂无预报。", "部分预报缺失。"]
  },
  "message": {
    "limit": 70,
    "separator": "",
    "opening": ["【{places}空气】"],
    "worst": ["预计{when}，空气质量为{band}。", "最差为{band}。"],
    "worst_at_times": ["预计{when}，部分时段为{band}。", "最差为{band}。"],
    "worst_known": ["已有预报中最差为{band}，出现在{when}。", "已有预报中最差为{band}。"],
    "alert": ["{when}，{alert}预警。", "{alert}预警。"],
    "advice": {
      "黄色": ["请减少户外活动时间。", "请少外出。"],
      "橙色": ["外出请戴口罩。", "请戴口罩。"],
      "红色": ["请留在室内，关闭门窗。", "请留在室内。"]
    },
    "rise": ["{when}，转差至{band}。"],
    "fall": ["{when}，好转至{band}。"],
    "steady": ["{when}，为{band}。"],
    "at_times": ["{when}，短时{band}。"],
    "missing": ["{when}，暂无预报。"],
    "gaps": ["{when}，部分时段暂无预报。", "部分预报缺失。"]
  }
}
