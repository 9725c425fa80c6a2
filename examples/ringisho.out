History
  line 1  林 submits version 1
            route: 課長 -> 役員会
            on the desk of 佐藤
  line 2  佐藤 stamps 課長
            on the desk of 鈴木, 高橋, 渡辺
  line 3  鈴木 stamps 役員会
            鈴木 has a seat there and counts once, so this isn't for 高橋
            on the desk of 高橋, 渡辺
  line 4  a stamp by 鈴木 is REFUSED
            鈴木 has stamped 役員会 already, and counts once
  line 5  渡辺 objects at 役員会 on 件名: "対象の機種が分からない"
            on the desk of 林, 高橋, 渡辺
  line 6  高橋 stamps 役員会
            on the desk of 林, 渡辺
  line 7  林 revises it to version 2
            件名 changed from "サーバー更新" to "基幹サーバー2台の更新"
            the stamp by 佐藤 at 課長 lapses
            the objection by 渡辺 at 役員会 is answered
            on the desk of 佐藤
  line 8  佐藤 stamps 課長
            version 2 is approved

APPROVED: version 2 of the proposal by 林

Proposal
  件名  "基幹サーバー2台の更新"
  金額  6_000_000
  区分  "物品"

Route: 課長 -> 役員会
  課長    complete  1 of 1
  役員会  complete  2 of 2

Stamps that stand
  課長    佐藤  version 2  件名 = "基幹サーバー2台の更新", 区分 = "物品"
  役員会  鈴木  version 1  金額 = 6_000_000, 区分 = "物品"
  役員会  高橋  version 1  金額 = 6_000_000, 区分 = "物品"

Refused
  line 4  鈴木 has stamped 役員会 already, and counts once
