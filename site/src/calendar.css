.terms { margin: 0 0 12px; min-height: 3em }

.days { display: grid; grid-template-columns: repeat(auto-fill, minmax(64px, 1fr)); gap: 6px }

.day { display: grid; place-content: center; justify-items: center; gap: 0; height: 60px; padding: 3px 0; font-size: 0.8rem }
.day span { line-height: 1.05; white-space: normal; text-align: center }
.day[aria-current="true"] { border-color: #c4501b; box-shadow: 0 0 0 1px #c4501b }
.day small { color: #6b5a48; font-size: 0.85rem }
.day .starred { color: #8a5700 }

@media (forced-colors: active) {
  .day :is(small, .starred) { color: inherit }
}

.paging { display: flex; align-items: center; gap: 8px }
.streak { margin: 0 auto 0 0 }
