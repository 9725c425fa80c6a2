# Names can be in any script. 鈴木 sits on the board, and is also 高橋's deputy.
field 件名: text
field 金額: number
field 区分: one of "物品", "役務"

people 林, 佐藤, 鈴木, 高橋, 渡辺, 山田
deputy 鈴木 for 高橋

route {
  課長: 佐藤 covers 件名, 区分
  if 金額 >= 5_000_000 or 区分 == "役務" {
    役員会: 2 of 鈴木, 高橋, 渡辺 covers 金額, 区分
  } else {
    部長: 山田 covers 金額
  }
}
