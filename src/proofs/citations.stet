part of citations

// Whether the references are as they were, but for those from and to some gone items.
spec fn Citations.has_dropped(self, before: References, gone: [Handle]) -> Bool {
  every target: Handle {
    @references.broken.has(target)
        == (@references.has_citer(target) and (before.broken.has(target) or gone.has(target)))
      and every citer: Handle {
        @references.cites(citer, target) == (before.cites(citer, target) and not gone.has(citer))
      }
  }
}
