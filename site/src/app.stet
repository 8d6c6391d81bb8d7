import widgets/toasts
import widgets/tooltips
import ./workshop { Workshop }

view Page() {
  <Workshop/>
  <tooltips.Tooltips/>
  <toasts.ToastList/>
}
