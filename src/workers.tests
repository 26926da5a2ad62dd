type Unlucky { index: Size }

test "each index is done once, and the first failure wins, however the cores take turns" {
  count = each(0, 1, 9, 600)
  unlucky = each([], [3, 4], [8, 599])
  simulate(() => {
    outcome = share_out(
      count,
      () => 0,
      (edit done, index) => {
        if unlucky.has(index) { fail Unlucky { index } }
        done += 1
        index * 2
      },
      done => done,
    ) catch e {
      expect e.index == unlucky[0]
      return
    }

    expect unlucky.all(index => index >= count)
    expect outcome.results == List.filled_by(count, index => index * 2)
    expect outcome.leftovers.sum() == count
  })
}
