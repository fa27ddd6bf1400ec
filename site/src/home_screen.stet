// The first screen, which depends on who has signed in.
import icons { Icon }
import ../../src/account
import ../../src/meetings
import ./layout { Shell }
import ./meetings_screen { Calendar }
import ./member_home { MemberHome }

view HomeScreen() at "/" in Shell {
  live me = await Server.account.me()

  match @me.role {
    :waiting => <WaitingRoom name={@me.name}/>
    :judge => <JudgeHome name={@me.name}/>
    :member | :secretary => <MemberHome me={@me}/>
  }
}

view WaitingRoom(name: Str) {
  <h1>"Welcome, {name}"</h1>
  <div class="empty">
    <Icon name={icons.hourglass}/>
    <p>
      "You've joined. This page will open up as soon as the secretary lets you in, as a member or as a judge."
    </p>
  </div>
}

view JudgeHome(name: Str) {
  live booked = Server.meetings.list()

  <hgroup>
    <h1>"Welcome, {name}"</h1>
    <p>
      "Thank you for judging. You'll see each print's title, and its maker only once the meeting has closed."
    </p>
  </hgroup>
  if @booked is some(booked) {
    <Calendar all={booked} empty="You aren't booked for a meeting."/>
  }
}
