jkX»“ќMЈ3Хеaр°Э≠fу†≥“в(он–пnЋпаЪ