// A donation form that works out how much of an offer could be used before it expires.
import icons { Icon }
import widgets/toasts
import widgets/tooltips
import ./lot_editor { LotEditor }
import ./lot_list { LotList }
import ./results { Results }
import ./rules/ministry
import ./summary { Summary }

view Page() {
  <header class="masthead">
    <div class="title">
      <Icon name={icons.package_check}/>
      <h1>"Emergency Supply Donation Offer"</h1>
      <span>"{ministry.name}, a made-up stockpile"</span>
    </div>
    <Summary/>
  </header>
  <main>
    <LotList/>
    <Results/>
  </main>
  <LotEditor/>
  <toasts.ToastList/>
  <tooltips.Tooltips/>
}
