{"by_meter":{"Ash":[{"facts":{"start":"2026-03-03T00:00:00.000Z","end":"2026-03-04T00:00:00.000Z","opening":{"wh":1980},"closing":{"wh":3000},"real_wh":940,"holes":[{"offset":0,"size":2}]},"decision":{"fill":{"explanation":"as_read","method":"flat","estimates":[40,40]}}}]}}