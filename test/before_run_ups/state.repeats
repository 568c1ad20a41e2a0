»çà´pDlÕ+m¥`û1¥Ê­ØßyL¨ø{rö•|Í÷ÜN