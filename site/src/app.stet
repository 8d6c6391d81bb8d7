import router
import widgets/toasts
import widgets/tooltips
import ./gift_page { GiftPage }
import ./workshop { Workshop }

view Page() {
  if router.fragment().is_empty() { <Workshop/> } else { <GiftPage code={router.fragment()}/> }
  <tooltips.Tooltips/>
  <toasts.ToastList/>
}
