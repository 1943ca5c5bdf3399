// Says whether the page would open without a signal, which it can't until the browser has kept it.
import browser

pub view Readiness() {
  var is_ready = false

  // No event says that the copy is whole, or that the browser has since thrown it away.
  task watch {
    loop {
      @is_ready = await would_open() catch _ { false }
      await sleep(500ms)
    }
  }

  <p class="readiness" class.ready={@is_ready} role="status">
    if @is_ready { "Ready for no signal" } else { "Not yet ready for no signal" }
  </p>
}

// It takes this page's own service worker, and the HTML and the script in that worker's cache.
fn would_open() -> Bool {
  if not navigator.supports("serviceWorker") { return false }
  worker = await navigator.service_worker.get_registration() else return false
  script = document.query_selector("script[src]")?.get_attribute("src") else return false
  if worker.active?.state != :activated { return false }

  for file in [worker.scope, script] {
    kept = await window.caches.match(
      file,
      cache_name: worker.scope,
      ignore_search: true,
      ignore_vary: true,
    )
    if kept is none { return false }
  }

  true
}
