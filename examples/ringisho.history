submit 林: 件名 = "サーバー更新", 金額 = 6_000_000, 区分 = "物品"
stamp 佐藤
stamp 鈴木 for 高橋
stamp 鈴木
object 渡辺 on 件名: "対象の機種が分からない"
stamp 高橋
revise 件名 = "基幹サーバー2台の更新"
stamp 佐藤
