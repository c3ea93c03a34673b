# Notes

## Open questions
- **Should belonging to several of the mentioned teams outweigh everything else?** Today it does, so
  one person who starts work tomorrow is picked before two who are at work now.
- **What should happen once a whole team has declined or stayed silent?** Today the mention is shown
  as unplaced, and doesn't go round again until the asker or a lead retries it.
- **Should lowering a limit take requests away?** Today it doesn't. The person keeps what they hold,
  and isn't picked until they're under the new limit.
- **Who may join?** Today one server is one project's open forum: anyone who can reach it may sign
  up, read every thread and mention any team.

## Rules that must always hold
1. Each unanswered team mention has exactly one current holder, or is shown as unplaced.
2. Waiting time counts only the holder's working hours.
3. Nobody is picked beyond their open-request limit.
4. Nobody is picked again for a request that they declined.
5. No mention stays unplaced while a member of its team could take it.
6. Nobody keeps being picked while a teammate who could take the request is spared.
7. Every choice has a recorded reason, which only the team's leads and the admin can read.
