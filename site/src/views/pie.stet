// A mince pie, or the empty place where one might have been.
pub view Pie(is_earned: Bool) {
  <svg class="pie" class.withheld={not is_earned} viewBox="0 0 24 20" aria-hidden="true">
    <path class="case" d="M2.5 10 5 18H19L21.5 10Z"/>
    <path
      class="crust"
      d="M2 11Q0 8 3.5 7Q12 -1 20.5 7Q24 8 22 11Q19.5 13 17 11Q14.5 13 12 11Q9.5 13 7 11Q4.5 13 2 11Z"
    />
    <path class="vents" d="M8.5 7.5l1-1.5M12 7.5v-2M15.5 7.5l-1-1.5"/>
  </svg>
}
