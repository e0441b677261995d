// How the banquet stands. It takes the title's place while a course is on the table.
import icons { Icon }
import ./banqueting
import ./rules/banquet { dozen }
import ./rules/course { course_count }

pub view BanquetBar() {
  live banquet = banqueting.present

  <hgroup class="banquet-bar">
    <h1>
      "Banquet {banqueting.number} "
      <em>"· Course {@banquet.course + 1} of {course_count}"</em>
    </h1>
    <p>
      <span class="puddings" aria-hidden="true">
        for place in 1..=dozen {
          <span class.used={place > @banquet.puddings}><Icon name={icons.dessert}/></span>
        }
      </span>
      "{@banquet.puddings.with_noun("pudding", "puddings")} left · "
      "{@banquet.hearts.sum().with_noun("heart", "hearts")}"
    </p>
  </hgroup>
}
