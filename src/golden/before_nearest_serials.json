{"by_meter":{"M":[{"facts":{"start":"2026-03-02T00:00:00.000Z","end":"2026-03-02T01:00:00.000Z","opening":{"wh":100,"serial":"A"},"closing":{"wh":20},"real_wh":10,"holes":[{"offset":1,"size":1},{"offset":3,"size":1}]},"decision":{"fill":{"explanation":{"replaced":[100,0]},"method":"flat","estimates":[5,5]}}},{"facts":{"start":"2026-03-02T01:00:00.000Z","end":"2026-03-02T02:00:00.000Z","opening":{"wh":20},"closing":{"wh":40,"serial":"A"},"real_wh":10,"holes":[{"offset":1,"size":1},{"offset":3,"size":1}]},"decision":{"fill":{"explanation":"as_read","method":"flat","estimates":[5,5]}}},{"facts":{"start":"2026-03-02T02:00:00.000Z","end":"2026-03-02T03:00:00.000Z","opening":{"wh":40,"serial":"A"},"closing":{"wh":9000},"real_wh":10,"holes":[{"offset":1,"size":1},{"offset":3,"size":1}]},"decision":{"fill":{"explanation":"as_read","method":"flat","estimates":[4475,4475]}}},{"facts":{"start":"2026-03-02T03:00:00.000Z","end":"2026-03-02T04:00:00.000Z","opening":{"wh":9000},"closing":{"wh":9020,"serial":"B"},"real_wh":10,"holes":[{"offset":1,"size":1},{"offset":3,"size":1}]},"decision":"visit"}]}}